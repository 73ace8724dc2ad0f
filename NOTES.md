# Notes

## Open questions about the spec
- **Should estimates allow for a renderer's start-up time?** They don't. It's in both of a frame's times, so a light frame's ratio is too low for the heavy ones. Take a shot whose finals take 0.1 s and 2 s, with 23 s of work due in 30 s, beside a long one. It finishes at 28 s if the renderer starts at once, but at 41 s if that takes 0.1 s. The alternative is to render the final of the heaviest frame first.

## Rules that must always hold
1. An edit costs me only the frames in its changed ranges, whether they're done or being rendered.
2. I'm never shown a picture from before the last edit that changed its frame.
3. A rough frame never replaces a valid final one.
4. A shot is called finished only when every frame has a final picture made since the last edit affecting it.
5. I can always play the whole shot, with the best picture that each frame has.
6. I get widely spaced rough frames first, then the gaps, and then final ones.
7. No computer starts on a shot that can wait while a shot that's at risk of missing its deadline has work for it, apart from retries that are held back.
8. No computer is left idle by passing over a shot or holding back a retry.
9. An older farm opens with every picture kept.

## Other rules
- A resubmission has to say what changed. A changed range that's wholly outside the shot is refused as a typo.
- A submission that cuts frames from a shot is refused unless its changed ranges cover them.
- `all` and `none` are refused beside another `--changed`.
- A repeated `--frames` is refused, even with the same range. Of a repeated `--due`, `--fps`, `--renderer` or `--timeout`, the last counts.
- Every submission that isn't refused makes a new version, even if the scene is the same.
- Submissions take turns. Each counts from when its scene has been copied, and the worker and status carry on meanwhile.
- A submission that leaves out the frames, the deadline or the frame rate keeps the earlier ones.
- A picture whose file is removed counts as missing. Files in rough/ and final/ that aren't named like pictures are left alone.
- A shot is dropped once its shot.json is gone, even if `rm` then finds that the worker has put something else in the folder. On a disk that can't swap two files, such as NFS, a removal in the instant before a save can still be undone.
- A shot's record that can't be read is reported, and never overwritten.
- A frame's rough time stays known after its final comes, until that picture is discarded or removed. Where it isn't known, it's the mean of the nearest known one on each side, or the one.
- A final's ratio is its time divided by its frame's rough time. A missing final costs its frame's rough time multiplied by the mean ratio of the nearest final on each side, or the one. If a final's rough time is zero, its own time stands in for that product.
- With no final left, the ratio is that of the last one made, as it was then, or ten if that isn't known.
- If no frame's rough time is known, a final costs the mean of the nearest finals, or else what the latest did, and a rough what the latest did. If only one kind has been timed, a final is taken to cost ten roughs.
- All computers are taken to be equally fast, and one that fails at every unfinished shot isn't counted on.
- A shot is out of reach if it's late, or if its own work left, divided among the computers that are counted on, exceeds the time to its deadline. It's late from the instant that it's due.
- A computer passes over a shot that's out of reach while another has work for it that is at risk, isn't out of reach, and has strictly less work left. An untimed shot counts as having none, and a retry that's held back doesn't count as work here. The other shots keep their order.
- A computer that fails at a shot leaves that shot alone for a second, and twice as long after each further failure, up to a minute. It retries a frame only when the shot has nothing else for it, and never gives up.
- When a render fails on a computer where it has already failed, that computer holds back all of that shot's renders that have failed there, for nine times as long as this one ran, unless it has no other work. That holds for a shot at risk too. A later failure never shortens a hold, and a render whose picture couldn't be saved counts as failed.
- A new version starts with no failures, rests or holds.
- The worker notices a submission within a second, and a removed picture within a minute. A canceled render gets SIGTERM, and SIGKILL three seconds later.
- A render counts only if it exits with 0 and leaves a file that isn't empty. If the render program can't be run at all, the worker stops.
- A shot whose files can't be read or saved is paused until they can, and the others carry on. A picture that can't be saved when its render ends is rendered again afterward.
- The worker removes the copy of an old version's scene within a minute of its last render's end.
- The worker warns once about each deadline that comes to be at risk. Status shows whether it still is.
