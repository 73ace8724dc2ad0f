# Reviews

## 2027-01-07, of 605f14b
All with the built program and shell renderers. I tried:
- Imports with odd file names, links, bad versions, the farm's own folders, a folder on another disk, and 50,000 pictures after 300 edits.
- Odd scene, shot and computer names, odd deadlines, 2^32 frames, and records that were cut short.
- Canceling a render by an edit, an import, `--off`, `--timeout` and a stop, also through a wrapper script.
- About 4,000 random steps of submitting, importing twice at once, switching computers, and killing commands and the worker. After each I compared every picture with the latest scene. None was outdated, and no final was lost.
- Deadlines after an import, and submissions that wait behind a slow one.

I couldn't try a real player, a network drive, or files that the user may not read.

### Bugs, worst first
**1. Two submissions that wait their turn can land in the wrong order. The shot is then finished from the older scene, with no warning.** Here city.blend is 2 GB, and took about a second to copy. Each ball_N.txt holds `take N`, and the renderer copies its scene into the picture.

    roughly submit farm ball ball_1.txt --frames 1-4
    roughly submit farm city city.blend --frames 1-4 &  sleep 0.2
    roughly submit farm ball ball_2.txt --changed 1-2 &  sleep 0.4
    roughly submit farm ball ball_3.txt --changed 3-4 &  wait
    roughly work farm --renderer ./render

- Right: ball_3.txt was submitted last, so it's the latest version, and frames 3-4 show take 3. SPEC.md calls a shot finished only when each final was made since the last edit affecting it, and rule 2 says the same of what's shown.
- Seen: in 9 of 20 tries ball_3.txt became v2, and ball_2.txt became v3. All the commands printed their usual lines. In the 3 of those that I rendered, the worker logged `ball v3: finished`, and all four finals showed take 2.

It takes submissions from several terminals or in the background, as from a hook on saving. A scene on a slow drive keeps the window open for as long as its copy takes.

**2. Importing finals can make a shot miss a deadline that it would have met without them.** There's one computer. A rough takes 0.1 s, a final takes 1 s, and cloud/ has frames 1, 3, 5, … 15.

    roughly submit farm long scene --frames 1-2400
    roughly submit farm ball scene --frames 1-16 --due 25s
    roughly import farm ball cloud --version 1
    roughly work farm --renderer ./render

- Right: ball has 9 s of work left and 25 s for it, and long has no deadline. So ball is on time, since SPEC.md favors shots at risk of missing their deadlines. It finishes at 23.4 s with no import, and at 23.5 s with the even frames imported.
- Seen: the worker rendered only long for 23.6 s, and ball finished at 32.8 s. With 5 s to go, status showed `unknown` and `unfinished`, and not `at risk`.

The same happens to a shot that was imported whole and then edited. With all of 1-16 imported, `--changed 3-7 --due 15s` left 5.5 s of work, which began at 13.7 s and finished at 19.4 s. In both cases no frame of ball had been rendered here before.

**3. An import from a folder inside farm/.importing/ deletes that folder.** Few users would put one there. Put 3.png in farm/.importing/sub/, and run `roughly import farm ball farm/.importing/sub --version 1`.

- Right: the folder is left as it was (rule 14), or the import is refused, as it is for .importing/ itself.
- Seen: sub/ and its picture were deleted, and nothing was imported. The exit code was 1, with `no such file or folder`. If frame 3 already had a final, it was 0, with `imported 0 pictures, skipped 1`.

### For the owner to decide
I saw each of these. Most are named in README.md or NOTES.md, or follow from a rule there.
- **Should an import take a frame that wasn't in the shot at `--version`?** With frames 1-10, `--changed 5,15` is refused as a typo, so an edit of frame 15 can't be recorded. After `--changed 5` and then `--frames 1-20 --changed none`, `--version 1` imports the outdated 15.png. An older farm's `--changed all` has the same gap.
- **Should version numbers start again when a shot is dropped and submitted afresh?** They do, so the old shot's pictures import under `--version 1`, and finish the new shot.
- **Should a picture that's cut short count as a final?** The first 100 bytes of a PNG were imported, and finished the shot. Importing again after the download had ended skipped the whole picture, and it was taken only once the broken one had been removed from final/. A file in final/ that's later emptied still counts too.
- **Is the limit on start-up time still acceptable?** With 0.1 s of start-up, a shot with a heavy second half and 27 s of work, due in 33 s beside an undated one, finished at 46 s.
- **Should a killed worker's renders get SIGTERM?** They don't, so a script can't stop its remote render.
- **Should a shot's folder, or its final/, work as a link to somewhere outside the farm?** The shot is then unreadable, with `access is denied` and advice about package.stet. The farm itself can be a link.
- **Should an import ignore the `._0001.png` that a Mac leaves on a USB drive?** It's refused as a second picture of frame 1, as the ticket says.
- **Should large counts have commas?** Some do and some don't, as in `imported 49,400 pictures` and `discarded 49400`. That could trip a script that reads them.

## 2027-01-07, second review, of 1c1abea
The code is the same as above, and I didn't repeat those trials. All with the built program and shell renderers. I tried:
- A farm in a folder that's already in use, and one inside another. Copying, renaming and restoring shots, and removing the farm under a worker.
- Scenes that are links, pipes, folders, half saved or saved over during the copy, and file names that aren't UTF-8.
- Renderers that write beside the scene, exit with 0 on SIGTERM, hang, or fail on half of a shot. A computer that's down, and takes 0, 3, 30 or 127 s to fail.
- `nohup`, a suspended worker, mistyped options, and more ways to write `--due`.
- Commands beside a busy worker on a 14,400-frame shot, and a farm of 500 finished shots. Each command took under 0.2 s.

I couldn't try a real player, a network drive, a full disk, or a second user.

### Bugs, worst first
**1. A shot's first submission deletes the artist's own pictures and scenes, if its folder is already there.** Here the artist uses their project's folder as the farm, and has never run roughly in it. It has shots/ball/final/0001.png to 0048.png, and v1-ball.blend and v1-layout.blend in shots/ball/scenes/.

    roughly submit . ball ball.blend --frames 1-48

- Right: the submission is refused, or those files are left alone. SPEC.md lets only an edit discard frames, and there was none. README.md warns about copying finals into a shot, but there was no shot yet, and it doesn't say that a farm needs a folder of its own.
- Seen: it printed `ball v1: kept 0 pictures, discarded 0` and exited with 0. All 48 pictures were deleted, and v1-ball.blend was overwritten. After one more submission, the worker deleted v1-layout.blend too.

**2. Moving a finished shot back into the farm while the worker runs deletes most of its finals, with no warning.** ball has 240 finals of 8 MB each. Its whole folder was unpacked by tar on another disk, and takes 1 to 2 s to copy.

    roughly work farm --renderer ./render &
    mv archive/ball farm/shots/

- Right: the shot is finished and has its 240 finals, as it does if the worker is started after the move. Its record lists them all, and no edit touched them.
- Seen: in 6 of 6 tries the shot came back unfinished, with 78 to 107 finals. In the 3 where I let a render end, the other finals' files were deleted. `mv` had exited with 0 and removed the originals, and the log had only the usual lines. Unpacking straight into farm/shots/ left 14 to 92 finals.

It depends on the order of copying. Nothing was lost in 8 tries with `cp -r` or `mv` from folders that had their files in another order.

**3. A renderer that makes a folder beside its scene stops the shot at its next edit, until someone removes that folder.** README.md says to pack a scene's assets, so this renderer unpacks them:

    #!/bin/sh
    mkdir -p "${2%.tar}" && tar -xf "$2" -C "${2%.tar}" && cp "${2%.tar}/ball.txt" "$5"

    roughly submit farm ball ball.tar --frames 1-4
    roughly work farm --renderer ./unpack &  sleep 2
    roughly submit farm ball ball.tar --changed 2-3

- Right: frames 2-3 are rendered again. The renderer does all that README.md asks, and the shot's files can all be read and saved, so NOTES.md gives no reason to pause it.
- Seen: v1 finished. Then the worker logged `ball: paused: "farm/shots/ball/scenes/v1-ball": the folder isn't empty`, once, and rendered nothing in the next two minutes. A newly started worker did the same. Status showed `unfinished` and `all done in 1s` throughout.

### For the owner to decide
I saw each of these. The first five follow from rules in README.md or NOTES.md. Unless it says otherwise, there's one computer, a rough takes 0.1 s and a final takes 1 s.
- **Should deadlines count on a computer that's down, but slow to fail?** It's counted on until it has failed at every unfinished shot. One of two computers took 127 s to fail, as ssh can, with three long undated shots in the farm. It stayed `on`, and a shot with 88 s of work, due in 300 s, finished at 382 s. When it failed in 30 s or less, the shot finished at 298 s.
- **Should a shot with a deadline get one final early, to time it?** Until then a final is guessed at ten roughs. With finals of 5 s, 41 s of work due in 60 s beside a long undated shot finished at 88 s.
- **Should an edit of a finished shot bring back a deadline that has passed?** It does unless `--due` is given, and the shot then goes first as a late one. That made a shot with 22 s of work, due in 30 s, finish at 39 s.
- **Should bad frames hold up the good ones?** Frames 25-48 of 48 failed at once. Frames 1-24 need 26 s, but got their first final after 8 minutes and their last after 10. The computer was resting for nearly all that time.
- **Should status show that a render is stuck?** With no `--timeout`, one of two equal computers hung on a final. The other sat idle, and a minute later status still said `all done in 2s`.
- **Should `submit` refuse a scene that's still being saved?** It took the first 202 MB of a 500 MB file as a version. It did refuse one that was saved over during the copy.
- **Should `work` and `computer` create a farm that doesn't exist?** The typo in `roughly computer farn x --off` made a new farm and printed `x: speed 100, off`.
- **Should the time that a worker is suspended count as render time?** After 6 s under SIGSTOP, a 1 s rough was kept as 6.5 s. Status then gave 9m26s for 23 s of work, and `at risk`.
