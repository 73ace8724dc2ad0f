# roughly

Renders animation shots on a few computers while you keep editing them. You get widely spaced rough frames first, then the gaps, and then final frames, and you can play the shot at any time. An edit costs only the frames that it changed.

## Try it
Build it with `stet build`, which writes tmp/main, and put that on your PATH as `roughly`. The toy renderer, demo/render, needs Python 3.

    echo '1-48 e63946' > ball.txt
    roughly submit farm ball ball.txt --frames 1-48 --due 10m
    roughly work farm --renderer demo/render --on desk --on laptop --on tower

While that runs, edit the shot from another terminal:

    echo '20-30 457b9d' >> ball.txt
    roughly submit farm ball ball.txt --changed 20-30
    roughly status farm

Status shows each shot from left to right, with `#` for final frames, `+` for rough ones, `:` for a stretch with gaps and `.` for nothing yet. WORK LEFT is for one computer at speed 100.

    SHOT     FRAMES                    FINAL  ROUGH  WORK LEFT       DUE  STATE
    ball v2  +++++++++:.....+++++++++   7/48     30        51s  in 9m52s  unfinished

    desk: speed 100, on
    laptop: speed 100, on
    tower: speed 100, on
    all done in 17s

The worker logs `ball v2: finished` when it's done, and waits for more. Ctrl-C stops it, and the next one carries on from there.

## Submitting
`submit` copies the scene, so you can go on saving over yours. Pack its assets, or refer to them by absolute paths. A new shot is refused if farm/shots/NAME already has anything in it.

A shot's submissions become versions in the order that you started them, even if they have to wait. If one is frozen in its first moment, for so long that a later one has landed, it's refused.

| Option | Takes |
|-|-|
| `--frames` | The shot's frames, as in `1-120`. A new shot needs it, and it can be given only once |
| `--changed` | What differs from the last version, as in `10-20,35`, or `all`, or `none`. Every later version needs it. Ranges may also be given in several `--changed` options |
| `--due` | A deadline, as in `6h` or `2027-01-15T17:00:00+01:00`, or `none` |
| `--fps` | The playlist's speed, as a whole number. It's 24 at first |

In farm/shots/NAME, play.ffconcat lists the best pictures for FFmpeg and its player, and holds each one over the gap after it. A player may drop frames above 25 fps. final/ is a numbered sequence of PNG files. Copy them out and don't move them, since a missing picture is rendered again. To drop a shot, remove its folder.

A missing final counts again if its file turns up before that frame is edited or gets another final, as when you move a shot back from another disk. A running worker notices within a minute. **Such a file is known only by its name,** so whatever you put there counts, even a part of a picture or one from an older version.

Every shot gets its previews before any gets final frames, unless a deadline is at risk. It is when the work that's due by then, with one slow render and a quarter to spare, no longer fits. The shots that are due by then go first, soonest first. But one that's late, or couldn't be in time even with every computer, is passed over for a smaller shot at risk that could. A final frame is expected to cost its own rough time, scaled up as its finished neighbors' were. Until a final has been made, it's guessed at ten roughs. While a shot with a deadline has no render timed, all its rough frames rank with the other shots' widely spaced ones, so it's soon timed.

Estimates don't allow for your renderer's start-up time. That's in both of a frame's times, so a light frame makes the heavy ones look cheaper than they are. If starting up is a large part of a rough render, a shot with uneven frames may be found to be at risk too late, and miss a deadline that it could have met.

## Importing finals
Finals that you rendered elsewhere count once they're imported. If you copy them into the shot yourself, they're removed, unless they have the names of missing finals.

    $ roughly import farm ball ~/from-the-cloud --version 2
    ball v3: imported 1 picture, skipped 2

`--version` is the one that they were rendered from, as `submit` printed it. A picture is a file directly in the folder whose name ends in its frame and `.png`, as in `0012.png` or `ball_v2.12.png`. Everything else is ignored, including links and names that begin with a dot. Two pictures of one frame are refused, and so is a folder that the import writes to, such as the shot's own final/.

A picture is skipped if it's empty, or if its frame is outside the shot, already has a final, or **has been in a `--changed` since that version**. The rest are copied, so your folder stays as it is, and you can remove it afterward. A running worker cancels those frames' renders within a second. Imported finals have no render time, so estimates go by the other frames.

Wait for a download to finish first, since a part of a picture looks like any other file. If an import is interrupted, run it again.

## Your computers
    roughly computer farm tower --speed 120
    roughly computer farm laptop --speed 20 --off

A computer is on at speed 100 until it's set, and an option that's left out keeps its value. A speed is a whole number from 1 to 1000, and double is twice as fast. `--off` cancels the computer's render, and it gets no more until `--on`, even after a restart. A running worker follows within a second, but uses only the computers that it was given.

To measure speeds, time the same final frame on each computer, by running your render program by hand while the computer is otherwise idle. Pick a frame that's long enough for start-up not to matter. Call one computer 100, and give each of the others 100 times that one's time, divided by its own. If the desk takes 36 s, a tower that takes 30 s is 120, and a laptop that takes 3 minutes is 20. Times that are already kept aren't rescaled, so give the 100 to the computer that has done most of the work.

The fastest free computer chooses first. It may also join a final that's under way, if it's at least twice as fast as every computer on it. The first picture is kept, and the other renders are canceled. A computer joins when it has nothing else to do, or when a shot at risk has nothing else for it.

Status lists the last worker's computers. One that's `failing` has failed at every unfinished shot, and like one that's off, it isn't counted on for deadlines or for `all done in`.

## Your renderer
For each picture, the worker runs `PROGRAM COMPUTER SCENE FRAME QUALITY OUTPUT` on its own machine, one at a time for each `--on`. QUALITY is `rough` or `final`. The program is usually a script that reaches COMPUTER by ssh and starts your renderer there. It has to write a PNG to OUTPUT before it exits with 0, and should stop the remote render when it gets SIGTERM. If the worker itself is killed, its renders get no SIGTERM, so remote ones can outlive it. Their pictures are never used, but their computers stay busy.

The worker removes old copies of the scene, but not folders beside them. If your renderer unpacks a scene there, it has to clear that folder itself.

A render that fails, or runs past `--timeout`, is tried again, by another computer if there's one free. If it fails again on the same computer, that computer puts other work before the shot's retries for nine times as long as it ran. What it printed is in farm/logs/COMPUTER.failed.

## Limits
Pictures and scenes:
- No file's contents are checked. A picture that's cut short counts as a final until you remove it from final/, and a scene that's still being saved may be submitted in part.
- A shot that's dropped and submitted anew starts again at v1, so its namesake's pictures can be imported into it.
- An edit of a frame that's outside the shot is recorded only by `--changed all` or a range that reaches into the shot. Otherwise that frame's older picture can be imported once the shot has grown.
- Keep nothing of yours in the farm's .submitting/, .importing/ or .rendering/, which are emptied. That goes even for a folder that you're importing from.
- A shot's folder can't be a link to anywhere outside farm/shots/, not even to farm/kept. Its final/ can't be a link to anywhere outside the shot's folder. The farm itself can be a link.

Deadlines:
- If a final costs far more than ten roughs, a shot may be found to be at risk too late.
- A computer that's down is counted on until it has failed at every unfinished shot, which can take long. Switch it `--off`.
- An edit of a finished shot keeps its deadline even if that has passed, and the shot then goes first as a late one. Give `--due none` or a new one.
- If many of a shot's frames fail, the rests after those failures can hold up its good frames for minutes.
- Without `--timeout`, a render that hangs is waited for forever, and status doesn't show it.
- Time that the worker spends suspended counts as render time, and inflates the estimates.

Commands:
- `submit`, `work` and `computer` create a farm that doesn't exist, so a mistyped one is no error.
- Some large counts are printed with commas, and some without.

## What's proved
The proofs are about each shot's *record*, which lists its edits and its valid pictures, and about the worker's choices. They take your word for `--changed` and `--version`. Reading a record back, choosing the right file to read or write, and keeping the pictures' files in step with the record are only tested.

Of a submission:
- It discards exactly the pictures of the frames that you typed after `--changed`, and outdates exactly their renders.
- Unless a later one has landed first, a resubmission is accepted exactly when it says what changed, each range touches the shot, and each frame that it cuts is listed. So `all` is always enough.
- The new version has the frames, frame rate and deadline that you gave, or else the earlier ones. Reading `--due`, saving those details, and splitting the command line into options are only tested.
- Before it's recorded, it has looked for an earlier submission of the shot that's waiting, and for a later one that has landed. That it finds them, and so the order of versions, is only tested. So is that a new shot leaves your files alone.

Of a shot's record:
- No edit is ever forgotten, and no picture is from before the last edit of its frame. The second is also checked whenever a record is read. That a picture really comes from its version's copy of the scene is only tested.
- A final picture is never replaced, by a rough one or any other. Once it's kept, the shot wants no other render of its frame.
- A final whose file is missing is remembered until its frame is edited or gets another final. When a record is read, a final counts exactly if it's remembered and its file's name was listed.
- A finished render is kept exactly when the shot still wants it, unless the disk fails, and no other is moved into the shot. A shot wants any render that improves a frame and was made since that frame's last edit.
- A shot counts as finished, and status says so, exactly when every frame has a final picture made since the last edit affecting it. The worker logs it only then.
- The playlist and the record are saved before any picture is removed, and tidying up removes no picture that the record has, nor a missing final that has turned up.

Of an import:
- Of the pictures that it finds, it picks exactly those that aren't empty, and whose frames are in the shot, have no final, and haven't been edited since `--version`. While it copies them, it doesn't hold the lock that the worker needs.
- The record gains a final for each of those that the shot still wants by then, and its other pictures, its edits and its times stay as they were. Each has no render time, and keeps its frame's rough time.
- Everything about the files is only tested: finding them and their frames, that they arrive whole, that they overwrite no final, and that your folder is left alone. So are the refusals and the counts.

Of the playlist's text:
- Once there's a picture, it covers the shot from end to end, and each frame that has a picture shows its own.
- It plays at the shot's frame rate: each entry ends within a microsecond of when its last frame should.

Of the computers:
- A change of settings keeps what it leaves out, and every other computer's. Reading its options is only tested.
- No render starts on a computer that's off, and the render that it has is no longer wanted.

Of what a free computer is given. Here a shot *has work* for it if the shot needs a render that no other computer is on. A shot that's paused by trouble with its files has none, nor does one that this computer is resting from after a failure.
- It gets only a render that its shot needs, from the latest version.
- If it's on, there's a render for it whenever any shot has work for it, or a final that it may join. That the worker offers every free computer one is only tested.
- It joins other computers only on a final, and only if it's at least twice as fast as each of them, isn't resting from the shot and hasn't failed at that render. So equal computers never share one. Within a shot, it joins the slowest first.
- It joins only if that shot has no work for it and, unless the shot is at risk, no other shot has any. In a shot at risk, a final to join counts as work for the rules on deadlines below.
- A retry that's held back comes after all other work and all joining, and until then doesn't count as work. That a hold begins and ends when it should is only tested.
- Within a shot, every eighth rough frame comes first, then the other rough ones, and then the finals. If no shot is at risk, that order holds across shots too, except that all the rough frames of a shot with a deadline rank first until it has a render timed. Renders that have failed on this computer are left out of it.

Of deadlines. A shot is *out of reach* if it's late, or couldn't be in time even with every computer.
- A shot that's out of reach is always passed over while a smaller one has work, is at risk and is still in reach.
- Otherwise, a shot that's late or at risk, and has work, never waits for one that's due later or not at all. Even one that's passed over waits only for shots that are due by a deadline that's at risk.
- It isn't proved that a shot is found to be at risk before it's late. That judgment, the estimates of work left and the adding up of speeds are only tested. A shot with no render timed yet counts as having no work left.

Of canceling:
- Apart from `--timeout` and its own stop, the worker cancels a render only if its shot is gone or no longer wants it, or its computer was switched off. Each time that it looks, it cancels all such renders, however many are on a frame.

The worker's rules hold for the shots and settings as it last read them. That it notices a change within a second, and that a computer can't be switched off between that reading and a start, is only tested.

The rest is only tested too: how evenly the frames are spread, that the fastest computer chooses first, the list of computers in status and its `all done in`, retries, running and stopping processes, and locking. The tests cover older farms, kills, power cuts, a full disk, read-only folders, scenes that are slow to copy, submissions that wait or are held up, finals that arrive late, and edits, imports and removals that race with renders. The playlist hasn't been tried in a real player, nor the worker on a network drive.
