test "a picture's frame is read from its name, and no other file has one" (frame: Frame) {
  expect frame_of(picture_name(frame)) == frame
  expect frame_of(each("12.png", "00012.png", "0012.jpg", "notes.png", ".png")) is none
}
