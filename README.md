# roughly

roughly is for an animator who keeps editing shots while two or three computers render them. It renders widely spaced rough frames first, then fills the gaps, and then makes the final frames, so you can play a shot at any time. When you submit a new version, you say which frames changed, and only those are rendered again.

It keeps your shots in a folder, which is called the *farm*. You hand them in with `roughly submit`, and a *worker*, `roughly work`, runs your own render program on them.

## Try it
You need Stet to build it, and Python 3 for the toy renderer, demo/render. Run all of these commands in one shell, starting at the top of the checkout. The first ones build the program, and move to tmp/, which git ignores.

    stet build
    cp tmp/main tmp/roughly
    cd tmp
    export PATH="$PWD:$PATH"

Submit a shot of a red ball, and start a worker in the background. The toy renderer only pretends to use the three computers.

    echo '1-48 e63946' > ball.txt
    roughly submit farm ball ball.txt --frames 1-48 --due 10m
    roughly work farm --renderer ../demo/render --on desk --on laptop --on tower 2> worker.log &

After a few seconds, make the ball blue in frames 20 to 30, and see how the shot stands.

    sleep 6
    echo '20-30 457b9d' >> ball.txt
    roughly submit farm ball ball.txt --changed 20-30
    roughly status farm

The last two commands print something like this. The counts of pictures, the marks under FRAMES and all the times will vary with your machine, and with how soon you type.

    ball v2: kept 37 pictures, discarded 11
    SHOT     FRAMES                    FINAL  ROUGH  WORK LEFT       DUE  STATE
    ball v2  +++++++++:.....+++++++++   3/48     34        51s  in 9m54s  unfinished

    desk: speed 100, on
    laptop: speed 100, on
    tower: speed 100, on
    all done in 17s

FRAMES shows the shot from left to right, with `#` for final frames, `+` for rough ones, `:` for a stretch with gaps and `.` for nothing yet. WORK LEFT is for one computer at speed 100.

The worker logs `ball v2: finished` when it's done, and then waits for more. Wait for that line, and stop the worker.

    until grep 'ball v2: finished' worker.log; do sleep 1; done
    kill $!

The 48 pictures are now in farm/shots/ball/final/. You can stop a worker at any time, with Ctrl-C if it's in the foreground, and the next one carries on from there.

## Submitting
    roughly submit FARM SHOT SCENE [OPTIONS]

Each submission makes a new version of the shot. It copies the scene, so you can go on saving over yours. Pack the scene's assets, or refer to them by absolute paths. A new shot is refused if farm/shots/NAME already has anything in it.

A shot's submissions become versions in the order that you started them, even if they have to wait. If one is frozen in its first moment, for so long that a later one has landed, it's refused.

| Option | Takes |
|-|-|
| `--frames` | The shot's frames, as in `1-120`. A new shot needs it, and it can be given only once |
| `--changed` | What differs from the last version, as in `10-20,35`, or `all`, or `none`. Every later version needs it. Ranges may also be given in several `--changed` options |
| `--due` | A deadline, as in `6h` or `2027-01-15T17:00:00+01:00`, or `none` |
| `--fps` | The playlist's speed, as a whole number. It's 24 at first |

If you leave out `--frames`, `--due` or `--fps`, the shot keeps what it had.

## Your pictures
In farm/shots/NAME, play.ffconcat lists the best pictures for FFmpeg and its player, and holds each one over the gap after it. A player may drop frames above 25 fps. final/ is a numbered sequence of PNG files. Copy them out and don't move them, since a missing picture is rendered again. To drop a shot, remove its folder.

A missing final counts again if its file turns up before that frame is edited or gets another final, as when you move a shot back from another disk. A running worker notices within a minute. **Such a file is known only by its name,** so whatever you put there counts, even a part of a picture or one from an older version.

## Deadlines
Within a shot, every eighth rough frame comes first, then the other rough ones, and then the finals. The same order holds across shots, so every shot gets its previews before any gets final frames. While a shot with a deadline has no render timed, all its rough frames go with the other shots' widely spaced ones, so that it's soon timed.

That order gives way when a deadline is *at risk*, which means that the work that's due by then no longer fits, with one slow render and a quarter to spare. The shots that are due by then go first, soonest first. But a shot is *out of reach* if it's late, or couldn't be in time even with every computer. Such a shot is passed over for a smaller one that's at risk and can still be saved.

A final frame is expected to cost its own rough time, scaled up as its finished neighbors' were. Until a final has been made, it's guessed at ten roughs.

## Importing finals
Finals that you rendered elsewhere count once they're imported. If you copy them into the shot yourself, they're removed, unless they have the names of missing finals.

    roughly import FARM SHOT FOLDER --version N

`--version` is the one that they were rendered from, as `submit` printed it. The command says how many pictures it imported, and how many it skipped.

A picture is a file directly in the folder whose name ends in its frame and `.png`, as in `0012.png` or `ball_v2.12.png`. Everything else is ignored, including links and names that begin with a dot. Two pictures of one frame are refused, and so is a folder that the import writes to, such as the shot's own final/.

A picture is skipped if it's empty, or if its frame is outside the shot, already has a final, or **has been in a `--changed` since that version**. The rest are copied, so your folder stays as it is, and you can remove it afterward. A running worker cancels those frames' renders within a second. Imported finals have no render time, so estimates go by the other frames.

Wait for a download to finish first, since a part of a picture looks like any other file. If an import is interrupted, run it again.

## Your computers
You can tell the worker how fast each computer is, and switch one off while you need it yourself.

    roughly computer farm tower --speed 120
    roughly computer farm laptop --speed 20 --off

A computer is on at speed 100 until it's set, and an option that's left out keeps its value. A speed is a whole number from 1 to 1000, and double is twice as fast. `--off` cancels the computer's render, and it gets no more until `--on`, even after a restart. A running worker follows within a second, but uses only the computers that it was given.

To measure speeds, time the same final frame on each computer, by running your render program by hand while the computer is otherwise idle. Pick a frame that's long enough for start-up not to matter. Call one computer 100, and give each of the others 100 times that one's time, divided by its own. If the desk takes 36 s, a tower that takes 30 s is 120, and a laptop that takes 3 minutes is 20. Times that are already kept aren't rescaled, so give the 100 to the computer that has done most of the work.

The fastest free computer chooses first. It may also join a final that's under way, if it's at least twice as fast as every computer on it. The first picture is kept, and the other renders are canceled. A computer joins when it has nothing else to do, or when a shot at risk has nothing else for it.

Status lists the last worker's computers. One that's `failing` has failed at every unfinished shot, and like one that's off, it isn't counted on for deadlines or for `all done in`.

## Your renderer
    roughly work FARM --renderer PROGRAM [--on COMPUTER]... [--timeout DURATION]

For each picture, the worker runs `PROGRAM COMPUTER SCENE FRAME QUALITY OUTPUT` on its own machine, one at a time for each `--on`. QUALITY is `rough` or `final`. The program is usually a script that reaches COMPUTER by ssh and starts your renderer there. It has to write a PNG to OUTPUT before it exits with 0, and should stop the remote render when it gets SIGTERM. If the worker itself is killed, its renders get no SIGTERM, so remote ones can outlive it. Their pictures are never used, but their computers stay busy.

The worker removes old copies of the scene, but not folders beside them. If your renderer unpacks a scene there, it has to clear that folder itself.

A render that fails, or runs past `--timeout`, is tried again, by another computer if there's one free. If it fails again on the same computer, that computer puts other work before the shot's retries for nine times as long as it ran. What it printed is in farm/logs/COMPUTER.failed.

## What's proved, and what's only tested
A promise that's proved holds for every input, and one that's tested has held in the cases that were tried. In short, the main rules for keeping pictures and for choosing renders are proved. What roughly then does with your files and your computers is only tested, and so are its estimates.

### Proved
These are about each shot's *record*, which lists its edits and the pictures that count:
- **An edit costs only the frames that you list.** It discards their pictures and outdates their renders, and no others.
- **An outdated picture never counts.** No picture is from before the last edit of its frame.
- **A final is never replaced,** by a rough picture or by another final, for as long as it counts.
- **A missing final is remembered,** until its frame is edited or gets another final.
- **A finished render is kept** if it's up to date and improves its frame.
- **Finished means finished.** Status says so exactly when every frame has an up-to-date final, and the worker never logs it sooner.
- **The playlist covers the whole shot,** once there's a picture. It's timed for the shot's frame rate, and each frame that has a picture shows its own.
- **An import takes only the finals that the shot still needs,** and none whose frame has been edited since its version.

These are about what the worker chooses:
- **Previews are started first,** in the order that's given under Deadlines. That holds across shots too, unless one is at risk.
- **A shot at risk is favored.** While it has work for a free computer, that computer doesn't go to a shot that can wait. Nor does it go to one that's due later, unless the sooner one is out of reach and a smaller one can be saved.
- **There's a render for each free computer that's on,** whenever any shot has work for it.
- **A computer that's off gets no render.**
- **A computer joins a render only if that's a final,** and it's at least twice as fast as those that are on it.
- **The right renders are canceled.** Each time that it checks, the worker cancels those that are no longer needed, or whose computers were switched off. It cancels no others, except for `--timeout` or when it's stopped.

### Where the proofs stop
- They take your word for `--changed` and `--version`, and they don't promise that a disk will save anything.
- The worker's choices are proved for the shots and settings as it last read them.
- The promises about previews, shots at risk and free computers leave out a shot that's paused by trouble with its files, and work that a computer puts off after failing at that shot.

### Only tested
- **Your files match the record.** That covers reading it back, saving and removing the right pictures, and rendering each from the right copy of the scene. It's tested with kills, power cuts, a full disk, read-only folders, older farms, and commands that race with the worker.
- **Your own files are left alone** by a new shot and by an import.
- **An import finds the right files,** copies them whole, overwrites no final and counts them correctly.
- **Submissions become versions in the order that you started them.**
- **A deadline is seen to be at risk in time.** This rests on estimates, and Limits says when they fall short. All the times in status are only tested too.
- **The worker keeps up.** It notices a change within a second, offers work to every free computer, fastest first, and starts nothing on one once `--off` has returned.
- **Renders are started, stopped and retried as described,** and the frames within each pass are spread evenly.
- **Your options are read and saved correctly,** and a mistaken command is refused. Only parts of this are proved, such as the reading of the ranges after `--changed`.

The playlist hasn't been tried in a real player, nor the worker on a network drive.

## Limits
### Pictures and scenes
- No file's contents are checked. A picture that's cut short counts as a final until you remove it from final/, and a scene that's still being saved may be submitted in part.
- A shot that's dropped and submitted anew starts again at v1, so its namesake's pictures can be imported into it.
- An edit of a frame that's outside the shot is recorded only by `--changed all` or a range that reaches into the shot. Otherwise that frame's older picture can be imported once the shot has grown.
- Keep nothing of yours in the farm's .submitting/, .importing/ or .rendering/, which are emptied. That goes even for a folder that you're importing from.
- A shot's folder can't be a link to anywhere outside farm/shots/, not even to farm/kept. Its final/ can't be a link to anywhere outside the shot's folder. The farm itself can be a link.

### Meeting deadlines
- Estimates don't allow for your renderer's start-up time. That's in both of a frame's times, so a light frame makes the heavy ones look cheaper than they are. If starting up is a large part of a rough render, a shot with uneven frames may be found to be at risk too late, and miss a deadline that it could have met.
- If a final costs far more than ten roughs, a shot may be found to be at risk too late.
- A computer that's down is counted on until it has failed at every unfinished shot, which can take long. Switch it `--off`.
- An edit of a finished shot keeps its deadline even if that has passed, and the shot then goes first as a late one. Give `--due none` or a new one.
- If many of a shot's frames fail, the rests after those failures can hold up its good frames for minutes.
- Without `--timeout`, a render that hangs is waited for forever, and status doesn't show it.
- Time that the worker spends suspended counts as render time, and inflates the estimates.

### Commands
- `submit`, `work` and `computer` create a farm that doesn't exist, so a mistyped one is no error.
- Some large counts are printed with commas, and some without.

## Working on it
`stet prove --thorough` proves the claims, which stand at the top of the functions that they're about, and `stet test --thorough --scripts` runs the tests. NOTES.md has the rules that must always hold, and the details that this page leaves out.

Start reading at src/main.stet. src/shot.stet decides which pictures count, src/schedule/choice.stet decides what's rendered next, and src/farm.stet describes the folders and the locks. A module's own tests are beside it. Those in src/end_to_end/ run the whole program on a simulated machine, and the scripts in test/ run it for real.
