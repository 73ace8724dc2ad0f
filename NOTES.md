# Notes

## Rules that must always hold
1. An edit costs me only the frames in its changed ranges, whether they're done or being rendered.
2. I'm never shown a picture from before the last edit that changed its frame.
3. A rough frame never replaces a valid final one.
4. A shot is called finished only when every frame has a final picture made since the last edit affecting it.
5. I can always play the whole shot, with the best picture that each frame has.
6. I get widely spaced rough frames first, then the gaps, and then final ones. While a shot with a deadline has no render timed, all its rough frames rank with the other shots' widely spaced ones.
7. No computer starts on a shot that can wait while a shot that's at risk of missing its deadline has work for it, apart from retries that are held back.
8. No computer is left idle by passing over a shot or holding back a retry.
9. An older farm opens with every picture kept.
10. A computer that I've switched off gets no render until I switch it on, even after a restart.
11. However many computers are on a frame, it keeps the first valid final, and an edit of it cancels them all.
12. With every computer on at 100, renders are chosen as they would be if computers had no speeds.
13. A picture is imported whole or not at all, even if the command is killed.
14. Importing changes nothing in my folder, and what I do there afterward doesn't change the shot. The one exception is a folder inside the farm's .importing/, which isn't refused, and is removed.
15. Submitting a new shot never deletes or overwrites anything of mine.
16. A final that turns up late is kept, unless its frame has since been edited or got another final.
17. A submission never lands on top of one that I started later for the same shot.

## Other rules
- A hidden file counts against a new shot's folder too, as does what's left of a dropped shot, or of an older roughly's killed first submission. An empty folder is replaced by one with the same permissions.
- A resubmission has to say what changed. A changed range that's wholly outside the shot is refused as a typo.
- A submission that cuts frames from a shot is refused unless its changed ranges cover them.
- `all` and `none` are refused beside another `--changed`.
- A repeated `--frames` is refused, even with the same range. Of a repeated `--due`, `--fps`, `--renderer`, `--timeout`, `--speed` or `--version`, the last counts.
- Every submission that isn't refused makes a new version, even if the scene is the same.
- Submissions that start within 0.1 s of each other are in the same instant. One that's suspended holds up its shot's later ones. One that's overtaken before it joins the queue is refused with exit code 2.
- Submissions take turns, and those of different shots in any order. Each counts from when its scene has been copied, and the worker and status carry on meanwhile.
- A submission that leaves out the frames, the deadline or the frame rate keeps the earlier ones.
- `--changed all` covers frames that are outside the shot too, so their earlier pictures can't be imported once the shot has grown. An older farm recorded `all` as the shot's frames at the time, and is taken at its word.
- A picture that an import skips because its frame has been edited is counted with the other skipped ones.
- An import ignores links and folders, whatever their names, and `.PNG`. Two pictures of one frame are refused even if either would be skipped.
- An import is refused with exit code 2 if FOLDER is the farm, its .importing/, the shot's folder, or its rough/ or final/. A shot is unknown if its farm doesn't exist.
- If a picture that's needed can't be read, or changes before it has been copied, the import exits with 1 and imports nothing.
- Imports take turns. Each counts from when its pictures have been copied, and the worker, submissions and status carry on meanwhile. A frame that's edited or gets a final by then is skipped. What a killed import had copied stays in .importing/ until the next.
- A missing final is in neither of a submission's counts. When it turns up it has its old times, and the new rough's if it had no rough time. If it comes just as another final is being saved, either may be kept.
- A rough picture whose file is missing is forgotten. Files in rough/ and final/ that aren't named like pictures are left alone.
- A shot is dropped once its shot.json is gone, even if `rm` then finds that the worker has put something else in the folder. On a disk that can't swap two files, such as NFS, a removal in the instant before a save can still be undone.
- A shot's record that can't be read is reported, and never overwritten.
- A bad speed, or `--on` with `--off`, is refused, and saves nothing. `roughly computer` with no option saves that computer as it is, so it counts as set.
- A render that's canceled by `--off` is no failure, and its frame can be given to another computer at once. Switching off and on doesn't end a rest or a hold.
- Settings that can't be read are reported, and never overwritten. Until they can be read, the worker starts no render, and those under way carry on.
- A render's time is kept as what it would have taken at 100, by its computer's speed when it started. Times already kept stay. Timeouts, rests, holds and the log go by the clock.
- A frame's rough time stays known after its final comes, until that picture is discarded or removed. Where it isn't known, it's the mean of the nearest known one on each side, or the one.
- An imported final has no time, so the next three rules leave it out. A finished shot has 0s of work left, even if it's untimed.
- A final's ratio is its time divided by its frame's rough time. A missing final costs its frame's rough time multiplied by the mean ratio of the nearest final on each side, or the one. If a final's rough time is zero, its own time stands in for that product.
- With no final left, the ratio is that of the last one made, as it was then, or ten if that isn't known.
- If no frame's rough time is known, a final costs the mean of the nearest finals, or else what the latest did, and a rough what the latest did. If only one kind has been timed, a final is taken to cost ten roughs.
- For at risk and out of reach, work goes at the total speed of the computers that are counted on, and the one slow render at the fastest one's. With none, one at 100 is assumed.
- A shot is out of reach if it's late, or if its own work left, at that total speed, exceeds the time to its deadline. It's late from the instant that it's due.
- A computer passes over a shot that's out of reach while another has work for it that is at risk, isn't out of reach, and has strictly less work left. An untimed shot counts as having none, and a retry that's held back doesn't count as work here. The other shots keep their order.
- Free computers that are equally fast choose in the order of `--on`.
- A computer joins a final from the latest version, and speeds are compared as they're now set. It mustn't be resting from that shot, or have failed at that render.
- Within a shot, it joins the final whose fastest computer is slowest, and of those the lowest frame.
- In a shot at risk, joining counts as its work, and comes last there. Otherwise it's only for a computer with nothing else. Either way it goes before a held retry.
- The renders that lose to a frame's first final are no failures. If one fails, the others carry on. Of two that end while the worker is busy, either may count as first.
- A computer that fails at a shot leaves that shot alone for a second, and twice as long after each further failure, up to a minute. It retries a frame only when the shot has nothing else for it, and never gives up.
- When a render fails on a computer where it has already failed, that computer holds back all of that shot's renders that have failed there, for nine times as long as this one ran, unless it has no other work. That holds for a shot at risk too. A later failure never shortens a hold, and a render whose picture couldn't be saved counts as failed.
- A new version starts with no failures, rests or holds.
- The worker notices a submission or an import within a second, and a removed picture within a minute. A canceled render gets SIGTERM, and SIGKILL three seconds later.
- A render counts only if it exits with 0 and leaves a file that isn't empty. If the render program can't be run at all, the worker stops.
- A shot whose files can't be read or saved is paused until they can, and the others carry on. A picture that can't be saved when its render ends is rendered again afterward.
- The worker removes the copy of an old version's scene within a minute of its last render's end, with any other file there that's named for that version. Links are left alone, as folders are.
- The worker warns once about each deadline that comes to be at risk. Status shows whether it still is.
- Status lists the last worker's computers by name, with their settings as of now, and says `failing` of one that's on but isn't counted on. Until a worker has left its list, they're those that have been set. If there are none, it lists nothing, and judges deadlines by an older worker's count of computers.
- If a shot is unfinished, that list ends with when all will be done: all the work left at the total speed, but at least the longest render left at the fastest. That's unknown if an unfinished shot is untimed, or no computer is counted on. A shot that can't be read is left out.
