# The Parrot Rings Twice

A game of false alarms, in a doll's house. The parrot imitates the doorbell, the kettle or the telephone to lure everyone out of the parlour. Mrs Latch, the housekeeper, shuts doors and calls people back, so that the dog isn't left alone with the biscuits before tea. Afterward the match replays as a farce, with voices, a pianist, an audience and a critic. The page synthesizes every sound itself.

It's written in Stet, whose pages are experimental, and has only been tried in Chromium.

    stet run --watch     # serves it at http://127.0.0.1:8080, with Node 22.15 or later
    stet test            # runs the tests, some of them in Chromium
    stet test --scripts  # also listens to the built site, looks at it and sends links from it, with Python 3.10 or later
    stet prove           # proves the claims
    stet release         # writes the site to site/dist

## Playing
Pick a move to see who would hear it and where they'd walk, and then confirm it. The cards show each resident's habits, tie-breaks and trust, and any errand that they're on. Trust is a row of filled dots, in high contrast too. You can play either side, both or neither, and the page plays the rest at one of three skills. "Prompt me" suggests a move, and "Take back" undoes one. Both are free. The keys that "Rules" lists do nothing while a drop-down list has the focus, so after picking a door there it takes Tab and Enter, and not G. The lists are the browser's own, so each choice that the arrow keys pass through in a closed one takes effect.

A farce stops on its last line, and the page stays in the theatre until you leave. "Play" then starts it from the beginning. Whenever it plays from its first line, the page scrolls as far as it has to for the house to be in sight.

The programme has six scenes, and can make up more. Nothing is hidden or left to chance, so each scene favours one side, and casts you in that part. The browser keeps the biscuits that you win in the six scenes, and whether the sound is on.

It keeps your match too: the scene, the moves that stand, the parts, the skill and the prize. After a reload nothing is acted again, and the page moves if it's its turn. Each open tab has a match of its own, and a reload gives the one that was changed last. A page that the browser's Back brings up counts as another tab, so it may show an older position, and a move there makes that the kept match. A kept match that's damaged or breaks the rules is dropped, and the first scene opens.

When another match replaces one that has a whole round, that one is set aside, in place of any earlier one. The programme offers it as "Back to" and its title. Going back restores it as a reload would, and sets the present match aside by the same rule, or else leaves nothing set aside. Each open tab has its own, and a reload gives the one that was set aside last, unless it's been gone back to.

Until you make a move in it, a match that came by link is set aside only if nothing else is, since the link can be opened again. Nor does it push out the one that a reload would give, which another tab may have set aside. The page's moves, taking back, a second try, starting again, a change of parts or skill, and a reload aren't moves of yours. Once you've moved, the usual rule applies, even if you take that move back.

The page thinks in a worker, and waits for as long as the download of that worker's script is stalled. It looks one round ahead when Dozy, three when Wily, and all the way to tea when Flawless. Beating it earns one, two or three biscuits, by the lowest skill at which any move of that match was made. You earn none unless you played the leading part, and only that, throughout (see "Links" for a match that you were sent). A move that's been taken back doesn't count. An open match shows what a win would earn if the settings stay as they are, and says why if that's fewer than the chosen skill pays.

If you play only Mrs Latch, and the only move that stands is the page's own opening ring, changing the skill withdraws that ring. The page then rings afresh at the new skill.

## Links
"Copy a link to this match", in the programme, works at any stage and says "Copied". If the browser won't copy, it shows the link, selected, to be copied by hand. A link is the page's own address, then `#` and a code, which together add at most 100 characters. It leaves out any login that's in that address, but opens with one too. It needs no server. It has the scene, the moves that stood when it was asked for, the settings at which each was made, and the present parts and skill. It has nothing of the sound setting or the biscuits that you've won. Copying it changes nothing.

**Opening a link** puts that match on, in any browser, and also in a tab that's already showing the page, where it closes the programme or the rules. Nothing is acted again, no move is picked, and the page moves if it's its turn. A finished match opens at its verdict. The match that it replaces is set aside as "Playing" says. The link is then gone from the address bar, and the match is kept.

**A link that's cut short or damaged,** or whose moves break the rules, is taken out of the address bar too, and changes nothing else. The page says "That link can't be read" until that's dismissed or another link is opened. Any address with a `#` counts as a link.

**Biscuits** are only for leading moves that you made, against moves that the page chose. So there are none to be won while a move that came by link stands, and if you're playing just the leading part the page says "No biscuits to be won. A move came by link." The sender's prize doesn't travel with a link, even your own.

One linked move costs nothing: the opening ring in one of Mrs Latch's scenes, if it was made against her player alone, and is the ring that the page chooses at the skill it was made at. The page works that ring out afresh as the link opens. A link with any other ring still opens with its moves. A change of skill withdraws a ring that the link gives as the page's, by the rule in "Playing", whether or not the page would have chosen it.

A kept match that doesn't say what came by link counts as your own, at the settings that it has.

## The critic
A critic goes over each finished match. He's silent while a match is open, and until its last round has been acted.

**The marks.** A side *has the win* if it can win against any defence, looking all the way to tea. Every move that stands gets one mark, whoever made it and at whatever skill:
- **On course.** Its side had the win, and still has.
- **Blunder.** Its side had the win, and no longer has. Its *better moves* are all the legal ones that would have kept the win. Noises go doorbell, kettle, telephone, silence. Answers go calls in card order, waiting, then doors as their list has them.
- **No hope.** Its side didn't have the win.

**The verdict** names the turning point, which is the last blunder. A move's time is the clock as its round began. If nobody blundered, it names the side that the scene favours. Until the critic has finished, it says that he's writing, and "Read the notices" can't be pressed. A farce that's asked for then starts when he's done, unless the match has been taken back or replaced.

**The notices** list every move with its mark, and open at the turning point, or else the first move. That move and the whole house are then in sight, or just the move where they can't both fit. Picking a move, or a better one, shows the house as it stood before it, with that move's forecast. Nothing can be played from there. Closing them or reloading returns to the verdict. Taking back or replacing the match closes them too, but changing the parts or the skill doesn't, and nor does just looking at the programme.

**"Try again from here"** is offered at each blunder by a side that you now play. It sets the finished match aside as "Playing" says, and puts on one with just the moves before that blunder, at the present parts and skill. Those moves keep the settings at which they were made, the page's opening ring too, so the prize is what taking back that far would give.

**In the farce** he heckles from his seat straight after each blunder, never twice in the same words, and his stage direction names the first better move.

## The rules
- **A round.** The parrot rings once, or keeps quiet. Mrs Latch shuts a door, calls someone back or waits. The parrot rings twice, and people act on that second ring.
- **Hearing.** A sound starts where the real thing is, loses 1 at each open door and 3 at a shut one, and takes the way that loses least. A resident reacts only if enough is left for their ears.
- **Trust.** Whoever follows a noise to its room, or is there already, discovers the trick and loses 1 trust in that noise. At 0 they ignore it. A new noise or a call turns them aside before they find out.
- **Walking.** Residents go in the order of their cards, by the fewest rooms, at their own pace. Ties go to the earlier arrow on the card. With no errand, they drift to their favourite room, if they have one.
- **Doors.** Shutting one blows the last one open. The Colonel and Aunt Maud open a door in their way, and stop just past it. Tilly and the dog go round.
- **Calls.** Mrs Latch has one or two. A call has to be heard through the doors like any other sound, and sends one person to the parlour. The dog can't be called.
- **Winning.** The parrot wins if a round ends with the dog alone in the parlour, even the last round. Otherwise Mrs Latch wins at four o'clock.
- **The page's parrot.** When it sees no sure win, it plays the noise, or silence, to which the most legal answers lose, as far ahead as its skill looks. That's what makes Mrs Latch's scenes hard.

## What's proved
**A round**
- Choosing a noise moves nobody. Mrs Latch may always wait or shut an open door, and may call a person exactly when she has a call left and they'd hear it. Every legal round can be played to its end.
- A sound's loss between any two rooms is as the rule above says, whichever door is shut. Shutting a door never makes a sound louder than it is with them all open.
- A resident sets out after a noise exactly when it's loud enough through the doors as they then stand, they still trust it, and they haven't just been called. They count as disbelieving it only if they heard it and have no trust left. Whoever is called obeys, and nobody else does.
- Each resident walks toward the noise that they're following, the parlour if they've been called, or else their favourite room. An errand lasts until they arrive or are turned aside.
- Each step goes through a door, leads nearer the goal, and breaks ties in the card's order. A walk ends just when they arrive, use up their pace or open the shut door.
- The door that Mrs Latch shut last stays shut until the Colonel or Aunt Maud walks through it, and is then open for those who walk after them. Tilly and the dog never open it.
- Trust falls by exactly one for each discovered trick, and a round changes it in no other way. Nobody is ever following a noise that they've stopped believing.

**A match**
- It ends exactly when "Winning" says. Each round has the noise and the answer that were chosen, starts where the last one ended, and goes by the rules of a round. A move that's illegal or out of turn changes nothing.
- Taking back returns to just before your side's latest move. What's proved is that the moves that still stand are unchanged, with the settings at which they were made. That "Take back" goes back just that far is only tested.
- A second try has the same scene, parts and skill, and just the moves before the one that it starts from, each with the settings at which it was made.
- The record that's kept of a match gives that very match back: the same scene, house, rounds and settings, and the settings at which each move was made. A damaged record gives either no match, or one that could have been played legally from its scene's opening.
- The number of biscuits to be won is as "Playing" says, or none while a move that's marked as having come by link stands. While the match is open, the present parts and skill count too. No move changes that number, so if the settings are left alone and nothing is taken back, it's the same at the end. Paying them, and only for a win, is only tested.
- A change of skill withdraws the opening ring just when "Playing" says, and never any other move.

**A link**
- Every match has a code of under 100 characters, and reading that code gives the same scene, house, moves, parts and skill.
- A code that's been cut short, at any point, gives no match. Other damage is caught by a checksum, which is only tested.
- Whatever a link holds, and whatever is then played or taken back, there are no biscuits to be won while one of its moves stands, unless that's just the opening ring of one of Mrs Latch's scenes, and the page would have chosen it at that move's skill. A link with only such a ring, or no move, opens with the prize that "Playing" gives for its settings. That the prize returns when linked moves are taken back, and the reason that's shown, are only tested.
- A match that came by link is marked as one that you haven't moved in, until a move is made for a side that you play. Nothing else that's done to the match removes the mark. Setting matches aside by it is only tested.

**The opponent**
- It predicts walkers by the same rules as the match. However far it looks, it finds the same winner as you would by trying every line of play.
- As far ahead as its skill looks, it takes the quickest win that the parrot can force, and holds out for as long as Mrs Latch can. It never gives an illegal answer.
- When the parrot sees no sure win, it plays the noise, or silence, that leaves Mrs Latch the most ways to lose within the rounds that it looks ahead. That's one round when Dozy, three when Wily, and all that are left when Flawless.
- The prompter says that a move wins exactly when it does so against any defence, and finds such a move whenever there is one.
- No scene is over before it begins, or lasts more than six rounds. A made-up one can be won by the side that asked for it. In one for the parrot, Mrs Latch can last at least three rounds. In one for her, she couldn't be sure of winning with a call fewer.

**The critic**
- He marks both moves of every round, in order, each with the house as it stood before it. Each mark is as "The critic" defines it, and a blunder's better moves are exactly the legal ones that keep the win. Their order is only tested.
- The turning point is the last blunder, and in a finished match it's always the loser's. If there's no blunder, the winner had the win from the start.

**Where the proofs stop**
- They cover the code in rules/ alone. They don't say that the page gives it the right match, move or skill, or what the page keeps, draws, says or plays.
- They take the tables as given: the plan of the house, the volumes, the residents' habits, and what each skill pays.
- They don't say that the search ends, or how soon, or that making up a scene ever finds one.
- They don't say which move the opponent picks among those that win as fast, last as long or have as many losing answers, or that its Mrs Latch looks no further than its skill says.

## What's only tested
- Whole rounds agree with a slow model that shares no tables with the code.
- The leading side can win each of the six scenes. A test finds that by running the proved search.
- The page plays either side at the chosen skill, and pays by it, even if the settings change midway, moves are taken back or a second tab is open. At each turn it shows that prize, and the reason for a smaller one.
- The prompter's verdict shows only with the forecast of the move that it's about.
- The page keeps the record after each change, and opens with it. One that's reloaded at random moments goes on just as one that never is. Other tests have two tabs, damaged records and full storage.
- Each way of replacing a match sets one of your own aside just if it has a whole round, and it comes back as it was left. Through random mixes of links, moves and replacements, a linked match that you haven't moved in pushes out none.
- A link is copied from the match as it stands, and opens in a new tab or an open one, whatever that was doing. Copying one, or opening one that can't be read, changes nothing that's shown or kept, apart from the notice. A code with any one digit changed to another can't be read.
- site/test/links.py serves the built site from a folder, sends links between fresh browsers, and has a 320-pixel one refuse to copy. It also opens and copies links at odd addresses behind Basic authentication, with a login in them and without.
- The critic's marks for the last three rounds before tea, and the order of their better moves, agree with a slow critic who shares no search with him.
- He's silent until a match has been acted, and speaks only of the one that's showing, even if it's taken back or replaced while he's writing.
- Each move in the notices shows what showed before it in play. No key or door plays from there, and reading them changes nothing that's kept. They work by keyboard at 320 pixels, with fourteen better moves.
- Which blunders offer a second try, where it starts, and that the finished match is set aside.
- In 240 sample matches, a heckle follows each blunder and nothing else, none repeats, and the other lines are unchanged. A farce that's asked for while he's writing has its heckles, and they're paused, sought, muted and saved like other lines.
- In ten windows from 320 to 1,366 pixels wide, with the page scrolled up or down, the notices open with the picked move in sight, and the house too if both fit. A farce starts with the house in sight, or filling a window that's too short for it.
- A farce's controls stay where they are when it ends.
- A walker's speech bubble goes with them, and stays inside the picture. No room's name is crossed by the stairs or a hatch's outline.
- site/test/contrast.py reads each scene's trust and the programme's biscuits from pictures of the built site, light and dark, with forced colours off and on. Those are Chromium's emulation of them.
- Every screen fits a phone that's 320 or 360 pixels wide.
- The rooms, trust, doors and turn on the page agree with the rules through random moves, take-backs and fresh starts. Other page tests read back the cards, the loudness figures, a trail, the clock and the script, and interrupt a walk, the page's thinking, a prompt and a replay.
- In 240 sample matches, the farce and the forecast tell what really happened and why, walkers are drawn going through the right doors, and each beat has the right effects and voice.
- The sounds are measured for pitch, level and length. site/test/listen.py records the built page's output in Chromium, where the doorbell has to be heard at its pitch, and muting or starting again has to cut it off. Sound that the browser has held back mustn't come out all at once. Nobody has yet judged the sounds by ear.

## What's checked as it runs
That the page plays, or asks to forecast, only a legal move, asks for advice only while the match is open, and tries again only from within the match, is checked on every call.

## The code
It's all in site/src.

| Where | What |
|-|-|
| rules/ | The house, the habits, a round, a match, its record and its link's code, the scenes, the opponent and the critic's marks. All the proved claims are here, and forcing.stet defines being able to win |
| words/ | The dialogue, the sentences for the forecast, the prize and the critic, and the script that a match becomes |
| audio/ | The synthesizer, the voices, the effects and the music |
| stage/, panels/ | The picture, and the controls beside it |
| shelf.stet, prizes.stet | The match, the one that's set aside and the biscuits, which the browser keeps |
| game.stet, show.stet | What the player and the page do in the match, and how much of its script has been acted |
| sharing.stet | The link to this match, and opening one that's in the address bar |
| critic.stet | The critic's review of this match, which is written in a worker and isn't kept, and the move that's picked in the notices |

A made-up scene is kept as its seed. A change to improvise.stet, or to the rules that it tries scenes by, would give people's kept matches and links another house, and a test in shelf.tests watches for that. A link's code counts scenes, doors and the like by their places in their tables, and links.tests watches those.

The page uses Stet's look, icons, dialogs, tooltips and shortcuts, and a toast for a link that can't be read. It leaves out data_table, since the four residents are cards whose fixed order is a rule, and tabs, since the cards have to stay in sight during a move. A prompt isn't a toast, since it has to stay beside the move that it's about, and nor is "Copied", which shares its place with the link that's shown for copying by hand. The notices are a plain list of buttons, and not a data_table or a tree_view, since the moves have one order, and a blunder's better moves are never folded away.
