# The Parrot Rings Twice

A game of false alarms, in a doll's house. The parrot imitates the doorbell, the kettle or the telephone to lure everyone out of the parlour. Mrs Latch, the housekeeper, shuts doors and calls people back, so that the dog isn't left alone with the biscuits before tea. Afterward the match replays as a farce, with voices, a pianist and an audience. The page synthesizes every sound itself.

It's written in Stet, whose pages are experimental, and has only been tried in Chromium.

    stet run --watch    # serves it at http://127.0.0.1:8080, with Node 22.15 or later
    stet test           # runs the tests, some of them in Chromium
    stet prove          # proves the claims
    stet release        # writes the site to site/dist

## Playing
Pick a move to see who would hear it and where they'd walk, and then confirm it. The cards show each resident's habits, tie-breaks and trust. You can play either side, both or neither, and the page plays the rest at one of three skills. "Prompt me" suggests a move, and "Take back" undoes one. Both are free.

The programme has six scenes, and can make up more. Nothing is hidden or left to chance, so each scene favours one side, and casts you in that part. The browser keeps the biscuits that you win in the six scenes, and whether the sound is on. It doesn't keep a match in progress.

## The rules
- **A round.** The parrot rings once, or keeps quiet. Mrs Latch shuts a door, calls someone back or waits. The parrot rings twice, and people act on that second ring.
- **Hearing.** A sound starts where the real thing is, loses 1 at each open door and 3 at a shut one, and takes the way that loses least. A resident reacts only if enough is left for their ears.
- **Trust.** Whoever follows a noise to its room, or is there already, discovers the trick and loses 1 trust in that noise. At 0 they ignore it. A new noise or a call turns them aside before they find out.
- **Walking.** Residents go in the order of their cards, by the fewest rooms, at their own pace. Ties go to the earlier arrow on the card. With no errand, they drift to their favourite room, if they have one.
- **Doors.** Shutting one blows the last one open. The Colonel and Aunt Maud open a door in their way, and stop just past it. Tilly and the dog go round.
- **Calls.** Mrs Latch has one or two. A call has to be heard through the doors like any other sound, and sends one person to the parlour.
- **Winning.** The parrot wins if a round ends with the dog alone in the parlour, even the last round. Otherwise Mrs Latch wins at four o'clock.

## What's proved
- Choosing a noise moves nobody. In a round, residents get from room to room only through doors, at no more than their pace.
- A resident sets out after a noise exactly when it's loud enough through the doors as they then stand, they still trust it, and they haven't just been called. Nobody obeys a call that's too faint.
- A sound's loss between any two rooms is as the rule above says, whichever door is shut. Shutting a door never makes a sound louder than it is with them all open.
- Trust falls by exactly one for each discovered trick, and a round changes it in no other way. Nobody is ever following a noise that they've stopped believing.
- Each step of a route leads nearer its goal, breaks ties in the card's order, and doesn't take Tilly or the dog through the shut door. That a walker has the right goal, and goes as far as they should, is only tested.
- The list of answers that the opponent searches has exactly the legal ones, and it never gives an illegal one.
- A match ends exactly when the rule above says, and each round in its record starts where the last one ended.

## What's only tested
- Whole rounds agree with a slow model that shares no tables with the code.
- The opponent predicts walkers by calling the same `play_round` that the match and your forecast use. That's how the code is built, and no claim says so. Its search agrees with a plain one over two rounds, and by that search the leading side can win each of the six scenes. A made-up scene is checked by it each time that one is made.
- Page tests read back the cards, the loudness figures, a trail, the clock, the script and the prizes. They also interrupt a walk, the page's thinking, a prompt and a replay.
- The sounds are measured for pitch, level and length. Nobody has yet judged them by ear.

## The code
It's all in site/src.

| Where | What |
|-|-|
| rules/ | The house, the habits, a round, a match, the scenes and the opponent. All the claims are here |
| words/ | The dialogue, the forecast's sentences, and the script that a match becomes |
| audio/ | The synthesizer, the voices, the effects and the music |
| stage/, panels/ | The picture, and the controls beside it |
| game.stet, show.stet | The match in progress, and how much of its script has been acted |

The page uses Stet's look, icons, dialogs, tooltips and shortcuts. It leaves out data_table, since the four residents are cards whose fixed order is a rule, and tabs, since the cards have to stay in sight during a move. It leaves out toasts too, since a prompt has to stay beside the move that it's about.
