# The Parrot Rings Twice

This is a game of false alarms, played on a web page in a doll's house. The parrot imitates the doorbell, the kettle or the telephone to lure everyone out of the parlour. Mrs Latch, the housekeeper, shuts doors and calls people back, so that the dog isn't left alone with the biscuits before tea. Afterward a critic goes over the match, and it replays as a farce with voices, a pianist and an audience. The page synthesizes every sound itself.

## Running it
It's written in Stet, whose pages are experimental, and has only been tried in Chromium.

    stet run --watch     # serves it at http://127.0.0.1:8080, with Node 22.15 or later
    stet test            # runs the tests, some of them in Chromium
    stet test --scripts  # also tries the built site, with Python 3.10 or later
    stet prove           # proves the claims
    stet release         # writes the site to site/dist

## A first match
A fresh browser opens on A Wrong Number, with you as the parrot. It's 3:40, and only the Colonel is in the parlour with the dog.

1. Pick "telephone". The house and the cards forecast who would walk where, and the page says "If Mrs Latch does nothing, the dog is alone with the biscuits."
2. Press "Do the telephone". Mrs Latch spends her only call on the Colonel, while Aunt Maud and Tilly go to the study. The caption reads "It's 3:45, and the tin is guarded by Colonel Bourbon."
3. Do the telephone again. She slams the dining room door, but the Colonel still hears it, and marches through. At 3:50 the page says "The parrot wins", and you have two biscuits.
4. Press "Watch the farce" to see it all again.

## The rules of the house
- **A round.** The parrot rings once, or keeps quiet. Mrs Latch shuts a door, calls someone back or waits. Each of those is one *move*. The parrot then rings twice, and people act on that second ring.
- **Hearing.** A sound starts where the real thing is, loses 1 at each open door and 3 at a shut one, and takes the way that loses least. A resident reacts only if enough is left for their ears.
- **Trust.** Whoever follows a noise to its room, or is there already, discovers the trick and loses 1 trust in that noise. At 0 they ignore it. A new noise or a call turns them aside before they find out.
- **Walking.** Residents go in the order of their cards, by the fewest rooms, at their own pace. Ties go to the earlier arrow on the card. With no errand, they drift to their favourite room, if they have one.
- **Doors.** Shutting one blows the last one open. The Colonel and Aunt Maud open a door in their way, and stop just past it. Tilly and the dog go round.
- **Calls.** Mrs Latch has one or two. A call has to be heard through the doors like any other sound, and sends one person to the parlour. The dog can't be called.
- **Winning.** The parrot wins if a round ends with the dog alone in the parlour, even the last round. Otherwise Mrs Latch wins at four o'clock.

## Playing
You pick a move to see its forecast, and then confirm it. The cards show each resident's habits, tie-breaks and errand, and their trust as filled dots, in high contrast too. "Prompt me" suggests a move and "Take back" undoes one, and both are free. The prompter's verdict shows only with the forecast of his own move.

The keys that "Rules" lists do nothing while a drop-down list has the focus, so after picking a door there it takes Tab and Enter, and not G. The lists are the browser's own, so each choice that the arrow keys pass through in a closed one takes effect.

### Scenes
The programme has six scenes, and can make up more. Nothing is hidden or left to chance, so each scene favours one side, and casts you in that *leading part*. The verdict offers the next scene, or a made-up one if there's no next. A scene that's being made up is called off by a second try or another match, but still opens after "Start again".

### The page's play
You can play either side, both or neither, and the page plays the rest. It looks one round ahead when Dozy, three when Wily, and all the way to tea when Flawless. When its parrot sees no sure win, it plays the noise, or silence, to which the most legal answers lose within that distance. That's what makes Mrs Latch's scenes hard. The page thinks in a worker, and waits for as long as the download of that worker's script is stalled.

### Biscuits
A win earns one biscuit against Dozy, two against Wily and three against Flawless, by the lowest skill at which any move was made. You earn none unless you played the leading part, and only that, throughout. A move that's been taken back doesn't count. An open match shows what a win would earn if the settings stay as they are, and says why if that's fewer than the chosen skill pays.

Biscuits are only for leading moves that you made, against moves that the page chose. So a prize doesn't travel with a link, even your own, and there's none while a move that came by link stands. If you're playing just the leading part, the page then says "No biscuits to be won. A move came by link."

### The page's opening ring
If you play only Mrs Latch, and the only move that stands is the page's opening ring, a change of skill withdraws it, and the page rings afresh. That goes for any ring that a link gives as the page's, whether or not the page would have chosen it.

This ring is also the one linked move that can cost no biscuits. It has to open one of Mrs Latch's scenes, be made against her player alone, and be what the page chooses at that move's skill, which is worked out afresh as the link opens. A link with any other ring still opens with its moves.

## The critic and the farce
The critic is silent until a match is over and its last round has been acted. A side *has the win* if it can win against any defence, looking all the way to tea. He gives every move that stands one **mark**, whoever made it and at whatever skill.
- **On course** means that its side had the win, and still has.
- **Blunder** means that its side had the win, and no longer has. Its *better moves* are all the legal ones that would have kept the win. Noises go doorbell, kettle, telephone, silence. Answers go calls in card order, waiting, then doors as their list has them.
- **No hope** means that its side didn't have the win.

**The verdict** names the turning point, which is the last blunder, or else the side that the scene favours. A move's time is the clock as its round began. Until the critic has finished, it says that he's writing, and "Read the notices" can't be pressed.

**The notices** list every move with its mark, and open at the turning point, or else the first move. That move and the whole house are then in sight, or just the move where both can't fit. Picking a move, or a better one, shows its forecast in the house as it stood before, and nothing can be played or changed from there. Closing them or reloading returns to the verdict. Taking back or replacing the match closes them too, but changing the parts or the skill doesn't, and nor does looking at the programme.

**"Try again from here"** is offered at each blunder by a side that you now play. It replaces the match with one that has just the earlier moves, at the present parts and skill. Those moves keep the settings at which they were made, the page's opening ring too, so the prize is what taking back that far would give.

**The farce** waits for the critic, and is called off if the match is taken back or replaced meanwhile. He heckles straight after each blunder, never twice in the same words, and his stage direction names the first better move. A heckle is paused, sought, muted and saved like any other line. The farce stops on its last line, where it and its controls stay until you leave the theatre, and "Play" starts it again. Whenever it plays from its first line, the page scrolls as far as it has to for the house to be in sight, or to fill a window that's too short for it.

## What the browser keeps
The browser keeps whether the sound is on, and your best prize in each of the six scenes. It also keeps your match: the scene, the moves that stand, the parts, the skill and the prize. After a reload nothing is acted again, and the page moves if it's its turn. A kept match that's damaged or breaks the rules is dropped, and the first scene opens. One that doesn't say what came by link counts as your own, at the settings that it has.

### Setting a match aside
When a match that has a whole round is replaced in any way, even by a fresh start, a second try or a link, it's set aside in place of any earlier one. The programme offers it as "Back to" and its title. Going back restores it as a reload would, and sets the present match aside by the same rule, or else leaves nothing set aside.

A link can be opened again, so until you move in a match that came by one, it's set aside only if nothing else is. Nor does it push out the one that a reload would give, which another tab may have set aside. The page's moves, taking back, a second try, starting again, a change of parts or skill, and a reload aren't moves of yours. Once you've moved, the usual rule applies, even if you take that move back.

### Several tabs
Each open tab has its own match, and sets its own aside. A reload gives the match that was changed last, and the one that was set aside last, unless that's been gone back to. A page that the browser's Back brings up counts as another tab, so it may show an older position, and a move there makes that the kept match.

## Links
"Copy a link to this match", in the programme, works at any stage, says "Copied" and changes nothing. If the browser won't copy, it shows the link, selected, to be copied by hand. A link needs no server. It's the page's address without any login, and then `#` and a code, which together add at most 100 characters. The code has the scene, the moves that stood when it was asked for, the settings at which each was made, and the present parts and skill. It leaves out the sound setting and the biscuits that you've won.

Opening a link puts its match on as a reload would, with no move picked, or at its verdict if it's finished. That works in any browser, with a login in the address too, and in a tab that's already showing the page, where it closes the programme or the rules. The match is then kept, and the code leaves the address bar.

Any address with a `#` counts as a link. One that's cut short or damaged, or whose moves break the rules, leaves the address bar too, and changes nothing else. The page says "That link can't be read" until that's dismissed or another link is opened.

## What's proved
**A round**
- Choosing a noise moves nobody. Mrs Latch may always wait or shut an open door, and may call a person exactly when she has a call left and they'd hear it. Every legal round can be played to its end.
- A sound's loss between any two rooms is as "Hearing" says, whichever door is shut, and is never less than with them all open.
- A resident sets out after a noise exactly when it's loud enough through the doors as they then stand, they still trust it, and they haven't just been called. They disbelieve it only if they heard it and have no trust left. Whoever is called obeys, and nobody else does.
- Each resident walks toward the noise that they're following, the parlour if they've been called, or else their favourite room. An errand lasts until they arrive or are turned aside.
- Each step goes through a door, leads nearer the goal, and breaks ties in the card's order. A walk ends just when they arrive, use up their pace or open the shut door.
- The door that Mrs Latch shut last stays shut until the Colonel or Aunt Maud walks through it, and is then open for those who walk after them. Tilly and the dog never open it.
- Trust falls by exactly one for each discovered trick, and a round changes it in no other way. Nobody is ever following a noise that they've stopped believing.

**A match**
- It ends exactly when "Winning" says. Each round has the moves that were chosen, starts where the last one ended, and goes by the rules. A move that's illegal or out of turn changes nothing.
- Taking back leaves the moves that still stand as they were, with their settings. A second try has the same scene, parts and skill, and just the earlier moves, with theirs.
- A match's record gives that very match back. A damaged record gives either no match, or one that could have been played legally from its scene's opening.
- The number of biscuits to be won is as "Biscuits" says, going by which moves the record says came by link. While the match is open, the present parts and skill count too. No move changes that number.
- A change of skill withdraws the opening ring just when its rule says, and never any other move.

**A link**
- Every match has a code of under 100 characters, which gives the same scene, house, moves, parts and skill. A code that's been cut short gives no match.
- Whatever a link holds, and whatever is then played or taken back, the only one of its moves that can stand with a prize is the opening ring that the page would have chosen, at that move's skill, in one of Mrs Latch's scenes. A link with only such a ring, or no move, opens with the usual prize for its settings.
- The record says that you haven't moved in a linked match until a move is made for a side that you play, whatever else is done to it.

**The opponent**
- It predicts walkers by the same rules as the match. However far it looks, it finds the same winner as you would by trying every line of play.
- As far ahead as its skill looks, it takes the quickest win that the parrot can force, or else leaves Mrs Latch the most ways to lose. As Mrs Latch it holds out for as long as she can, and never gives an illegal answer.
- The prompter says that a move wins exactly when it does so against any defence, and finds such a move whenever there is one.
- No scene is over before it begins, or lasts more than six rounds. A made-up one can be won by the side that asked for it. In one for the parrot, Mrs Latch can last at least three rounds. In one for her, she couldn't be sure of winning with a call fewer.

**The critic**
- He marks both moves of every round, in order, each with the house as it stood before it. Each mark is as defined above, and a blunder's better moves are exactly the legal ones that keep the win.
- The turning point is the last blunder, and in a finished match it's always the loser's. If there's no blunder, the winner had the win from the start.

**Where the proofs stop**
- They cover the code in rules/ alone. They don't say that the page gives it the right match, move or skill, or what the page keeps, draws, says or plays.
- They take the tables as given: the plan of the house, the volumes, the residents' habits, and what each skill pays.
- They don't say that the search ends, or how soon, or that making up a scene ever finds one.
- They don't say which move the opponent picks among those that win as fast, last as long or have as many losing answers, or that its Mrs Latch looks no further than its skill says.

Three things are checked on every call instead. The page plays or forecasts only a legal move, asks for advice only while the match is open, and tries again only from within the match.

## What's only tested
- **Play.** Tests compare whole rounds with a slow model that shares no tables with the code, and the page with the rules. They cover the page's skill, the prompter, how far "Take back" goes, playing without a worker, and that the leading side can win each of the six scenes.
- **Biscuits.** Tests cover paying them, and only for a win, the reason that's shown for a smaller prize, and its return when linked moves are taken back.
- **Keeping and setting aside.** All that the browser does here is only tested, with random reloads and replacements, two tabs, damaged records and full storage.
- **Links.** Tests cover copying and opening them, at odd addresses too, and the checksum that catches damage other than a cut.
- **The critic.** A slow critic, who shares no search with him, checks the last three rounds before tea, and the order of their better moves. Other tests cover when he speaks, the notices, and where a second try is offered and starts.
- **The farce and the forecast.** In 240 sample matches they tell what happened and why, with the right walks, voices, effects and heckles. Other tests work the farce's controls.
- **The look.** Every screen fits a phone that's 320 pixels wide, and the notices work there by keyboard. A bubble follows its speaker and stays inside the picture, and nothing crosses a room's name. What's scrolled into sight is tried in ten windows. High contrast is tried only in Chromium's emulation.
- **The sound.** Its pitch, level and length are measured. Muting or starting again cuts it off, and sound that the browser has held back doesn't come out all at once. Nobody has yet judged it by ear.

## The code
The program is in site/src, and the scripts that try the built site are in site/test. AGENTS.md says where tests and styles go.

| Where | What it has |
|-|-|
| rules/ | It has the house, a round, a match, its record, prize and link, the scenes, the opponent and the critic's marks. All the proved claims are here, and forcing.stet defines being able to win. |
| words/ | It has the dialogue, the page's sentences, and the script that a match becomes. |
| audio/ | It has the synthesizer, the voices, the effects and the music. |
| stage/, panels/ | They have the picture, and the controls beside it. |
| game.stet, show.stet | They have what's being done in the match, and how much of it has been acted. |
| shelf.stet, prizes.stet | They have the matches and the biscuits that the browser keeps. |
| sharing.stet | It makes links, and opens them. |
| critic.stet | It has the critic's review, which isn't kept, and the move that's picked in the notices. |
| background.stet | It runs the searches in a worker. |

A made-up scene is kept as its seed. A change to improvise.stet, or to the rules that it tries scenes by, would give people's kept matches and links another house, and shelf.tests watches for that. A link's code counts scenes, doors and the like by their places in their tables, and links.tests watches those.

The page uses Stet's look, icons, dialogs, tooltips and shortcuts, and a toast for a link that can't be read. It leaves out data_table, since the four residents are cards whose fixed order is a rule, and tabs, since the cards have to stay in sight during a move. A prompt isn't a toast, since it has to stay beside its move, and nor is "Copied", which shares its place with the link that's shown for copying by hand. The notices are a plain list of buttons, and not a data_table or a tree_view, since the moves have one order, and better moves are never folded away.
