# slate

Lets camera, tracking and sound recorders that are started separately agree on one take name. Start each one through `slate STAGE roll`, where STAGE is a folder that they share. The first opens a take, and the others join it. There's no daemon. It runs on Linux.

Build it with `stet build`, and put tmp/main on your PATH as `slate`. Then:

    slate stage setup camera sound --window 2s
    slate stage shot 12A
    slate stage roll camera -- sh -c 'echo frames > "$SLATE_FILE.mov"; sleep 3' &
    slate stage roll sound -- sh -c 'echo samples > "$SLATE_FILE.wav"; sleep 2' &
    wait
    slate stage sheet

The sheet's times are seconds since the take opened:

    12A_T001  complete  2027-01-07T21:22:19.180Z
      common: 0.004s to 2.006s (2.002s)
      camera part 1: 0.003s to 3.005s, stopped
        12A/T001/camera.1/12A_T001_camera_p1.mov  7 bytes
      sound part 1: 0.004s to 2.006s, stopped
        12A/T001/sound.1/12A_T001_sound_p1.wav  8 bytes

## Commands
| `slate STAGE …` | |
|-|-|
| `setup RECORDER... [--window 2s]` | Makes the folder a stage, and says who a complete take needs. Run it again to change that for later takes. |
| `shot [NAME]` | Names the shot for later takes, or prints its name. |
| `roll [--rejoin] RECORDER -- PROGRAM [ARGUMENT...]` | Runs a recorder in its take. Stop it with Ctrl-C or SIGTERM to the wrapper, which passes that on. |
| `sheet [SHOT or TAKE]` | Prints take sheets. A take is `rolling`, `finishing`, `complete` or `incomplete`. |

`roll` exits with its recorder's code, or with 125 if slate failed, 126 if the program can't run and 127 if it's missing. The other commands exit with 1 if they fail. A wrong command line gives 2.

A recorder has to write its files in its part's folder. It's told where in its arguments and in its environment. In a `sh -c` line use the variables, since the words aren't quoted.

| Word | Variable | Example |
|-|-|-|
| `{file}` | `SLATE_FILE` | /…/12A/T001/sound.1/12A_T001_sound_p1, to which you add an extension |
| `{dir}` | `SLATE_DIR` | /…/12A/T001/sound.1 |
| `{take}` | `SLATE_TAKE` | 12A_T001 |
| `{shot}`, `{number}`, `{part}` | `SLATE_SHOT`, `SLATE_NUMBER`, `SLATE_PART` | 12A, 1, 1 |

## Who belongs together
A recorder is *stopped on purpose* if its wrapper is signaled, or if it exits with 0. A take is *cut* once some required recorders were stopped on purpose, and they're at least as many as those still recording. The first row that fits decides.

| A recorder starts | It |
|-|-|
| within the window of the newest take, and isn't in it yet | joins that take, and rolls it afresh if it was cut |
| with `--rejoin`, while anyone is recording that take | adds a part to it |
| after that take was cut | opens the next take |
| within the window of any start in that take | adds a part to it |
| while a required recorder is recording that take, and it isn't | adds a part to it |
| at any other time | opens the next take |

A take is *rolled afresh* so that a false start doesn't split the crew. Any recorder can do it, required or not. Stops from before its start no longer count toward a cut, and the window runs again from that start, both for joining and for making the roll. The take keeps its name, setup and earlier parts, and the sheet's times still count from its opening.

A recorder whose first part began after the window has missed the roll. Its files are kept with the take, but it's listed as missing.

The vote on the cut has two limits:
- With two required recorders, stopping one on purpose cuts the take. So a deliberate restart needs `--rejoin`, or it opens the next take.
- Recorders that are finishing with no signal to their wrappers look as if they're recording. If most are, the take isn't cut, and the next start adds a part to it.

## Take numbers
A new take is numbered past every take of its shot that's in the record, STAGE/.slate/stage.json, or that has a folder. So either can be deleted. If both are, nothing remembers the number: with the record and the shot's folder gone, a new `setup` gives out T001 again.

## What's proved
These are proved of the record that the wrappers share, and of how a take is judged from it.
- If a recorder starts, and the next ones all start within the window of it, they all get its take, whatever went before. That's so long as nothing stops or ends in between, and none uses `--rejoin`.
- A recorder that starts within the newest take's window, and isn't in it yet, joins it. If the take was cut, then it no longer is, and its window runs again. No other start moves the window.
- Until the cut, a recorder that starts within the window of any start in the newest take joins it.
- Past those windows, and without `--rejoin`, a recorder joins the newest take exactly when it isn't cut, a required recorder is recording it, and this one isn't. So one that isn't required doesn't keep it open by running on.
- A new take's number is higher than any other that's recorded for its shot. No take is ever dropped or relabeled, and naming a shot changes no take.
- A start adds a part to the newest take, and changes no earlier part. A restart has a higher part number than that recorder's earlier parts.
- A take is complete exactly when all its parts have ended, and there's an instant at which every required recorder was recording. That takes a recorder that made the roll, and a part that has a file that isn't empty. The common stretches are exactly those instants.
- Once its recorder has started, a part gets no more credit after its wrapper has noted a stop, an exit or a suspension.
- A wrapper doesn't start its recorder until a save has succeeded.

## What's only tested
- Deciding that a take is cut, and so telling a restart from the next take. That's compared with a plain model, and includes which stops count after a fresh roll.
- Measuring time, noticing that a recorder or its wrapper has died, passing on signals, finding files and wording the sheet.
- That the record holds up when wrappers race, are killed or lose power, and when the disk fails. Those are simulated. test/run.sh uses real processes, including 50 that start at once.

Sharing the folder between machines is neither proved nor tested. It needs a file system with working `flock`, and clocks that agree to well within the window.

Each start rewrites the record, STAGE/.slate/stage.json. That took about 10 ms with 1,000 takes, and 55 ms with 10,000.
