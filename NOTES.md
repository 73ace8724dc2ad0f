# Notes

## Rules that must always hold
1. An edit costs me only the frames in its changed ranges, whether they're done or being rendered.
2. I'm never shown a picture from before the last edit that changed its frame.
3. A rough frame never replaces a valid final one.
4. A shot is called finished only when every frame has a final picture made since the last edit affecting it.
5. I can always play the whole shot, with the best picture that each frame has.
6. I get widely spaced rough frames first, then the gaps, and then final ones. While a shot with a deadline has no render timed, all its rough frames rank with the other shots' widely spaced ones.
7. No computer starts on a shot that can wait while a shot that's at risk of missing its deadline has work for it, apart from retries that are held back.
8. No computer is left idle by passing over a shot or holding back a retry.
9. An older farm opens with every picture kept.
10. A computer that I've switched off gets no render until I switch it on, even after a restart.
11. However many computers are on a frame, it keeps the first valid final, and an edit of it cancels them all.
12. With every computer on at 100, renders are chosen as they would be if computers had no speeds.
13. A picture is imported whole or not at all, even if the command is killed.
14. Importing changes nothing in my folder, and what I do there afterward doesn't change the shot. The one exception is a folder inside the farm's .importing/, which isn't refused, and is removed.
15. Submitting a new shot never deletes or overwrites anything of mine.
16. A final that turns up late is kept, unless its frame has since been edited or got another final.
17. A submission never lands on top of one that I started later for the same shot.

## Other rules
These add to README.md, and don't repeat it.

### Commands
- A submission is refused if it cuts a frame that `--changed` doesn't list, has a changed range that's wholly outside the shot, or has `all` or `none` beside another `--changed`. One that's accepted makes a new version, even if the scene is the same.
- Of a repeated `--due`, `--fps`, `--renderer`, `--timeout`, `--speed` or `--version`, the last counts.
- A new shot's folder is refused even for a hidden file, or for what's left of a dropped shot or of an older roughly's killed first submission. An empty one is replaced by one with the same permissions.
- Submissions take turns, and so do imports. Each counts from when its files have been copied, and everything else carries on meanwhile. So an import skips a frame that's edited or gets a final by then.
- Submissions of different shots, or that start within 0.1 s of each other, land in any order. One that's suspended holds up its shot's later ones, and one that's overtaken before it joins the queue exits with 2.
- An import exits with 2 if the farm or the shot is unknown, or if FOLDER is the farm, its .importing/, the shot's folder, or its rough/ or final/. It does for two pictures of one frame too, even if either would be skipped. It ignores `.PNG`.
- If a picture that's needed can't be read, or changes before it has been copied, the import exits with 1 and imports nothing. What a killed import had copied stays in .importing/ until the next.
- `roughly computer` with no option saves that computer as it is, so it counts as set. With a bad speed, or with both `--on` and `--off`, it saves nothing.

### Files
- A missing final is in neither of a submission's counts. When it turns up it has its old times, and the new rough's if it had no rough time. If it comes just as another final is being saved, either may be kept.
- A rough picture whose file is missing is forgotten. Files in rough/ and final/ that aren't named like pictures are left alone.
- A shot is dropped once its shot.json is gone, even if `rm` then finds that the worker has put something else in the folder. On a disk that can't swap two files, such as NFS, a removal in the instant before a save can still be undone.
- A record or settings that can't be read are reported, and never overwritten. The worker pauses a shot while its files can't be read or saved, and starts no render while the settings can't be read. Renders that are under way carry on.
- The worker notices a submission within a second, and a removed picture within a minute. It removes an old version's scene within a minute of its last render's end, with any other file there that's named for that version, but no link.
- An older farm recorded `--changed all` as the shot's frames at the time, and is taken at its word.

### Estimates
- A render's time is kept as what it would have taken at 100, by its computer's speed when it started. Timeouts, rests, holds and the log go by the clock.
- A frame's rough time stays known after its final comes, until that picture is discarded or removed. Where it isn't known, it's the mean of the nearest known one on each side, or the one.
- A timed final's ratio is its time divided by its frame's rough time. A final that's still to be made costs its frame's rough time multiplied by the mean ratio of the nearest timed final on each side, or the one. If such a final's rough time is zero, its own time stands in for that product. With no timed final left, the ratio is that of the last one made, as it was then, or ten if that isn't known.
- If no frame's rough time is known, a final costs the mean of the nearest timed finals, or else what the latest did, and a rough what the latest did. If only one kind has been timed, a final is taken to cost ten roughs.
- For deadlines, a shot with no render timed counts as having no work left. Work goes at the total speed of the computers that are counted on, and the one slow render at the fastest one's. With none, one at 100 is assumed. A shot is late from the instant that it's due.

### Choosing a render
- A shot that's out of reach is passed over only for one that has strictly less work left, and has work for that computer other than a retry that's held back. The other shots keep their order.
- Free computers that are equally fast choose in the order of `--on`.
- A computer joins a final from the latest version, by the speeds as they're now set. It mustn't be resting from that shot, or have failed at that render. Within a shot, it joins the final whose fastest computer is slowest, and of those the lowest frame. Joining goes before a retry that's held back.

### Failures
- A render fails if it leaves no file or an empty one, or if its picture can't be saved. One that's canceled is no failure, and its frame can be given out at once. It gets SIGKILL three seconds after SIGTERM. If the render program can't be run at all, the worker stops.
- If one of the renders on a frame fails, the others carry on. Of two that end while the worker is busy, either may count as first.
- A computer that fails at a shot *rests* from it for a second, and twice as long after each further failure, up to a minute. It retries a frame only when the shot has nothing else for it, and never gives up.
- The *hold* after a repeated failure covers all of the shot's renders that have failed on that computer, even in a shot at risk. A later failure never shortens it.
- A new version starts with no failures, rests or holds. Switching a computer off and on ends none of them.

### Status and the log
- The worker warns once about each deadline that comes to be at risk. Status shows whether it still is.
- Status lists the computers by name, with their settings as of now. Until a worker has left its list, they're those that have been set. If there are none, it lists nothing, and judges deadlines by an older worker's count of computers.
- `all done in` is shown only if a shot is unfinished. It's all the work left at the total speed, but at least the longest render left at the fastest. It's unknown if an unfinished shot is untimed, or no computer is counted on, and it leaves out a shot that can't be read. A finished shot has 0s of work left, even if it's untimed.
