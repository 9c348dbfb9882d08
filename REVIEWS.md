# Reviews

## 2027-01-08, at a40001a
I found one small bug, in opening a link. I found none in the rules, the opponent, the critic or the prize.

### What I tried
All of it was on the released site, in Chromium. I didn't judge the sound.
- About 1,100 random finished matches, a third of them made up, each opened by a link and compared with a separate model written from README.md. The winner, rooms, trust, forecast walks, marks and better moves all agreed. The slowest review took 0.3 s.
- About 4,000 random moves, take-backs, changes of parts or skill, scenes, links, cut links and reloads, against a model of the moves, the prize, the biscuits and the match that's set aside. The page's 1,250 moves all held up as far as its skill looks. Another 6,400 hurried clicks, keys and links raised no error.
- Links that were empty, in capitals, doubled, very long, badly escaped or against the rules. Links opened behind a dialog, in a second tab, and with Back and Forward. Copying on plain HTTP, with the clipboard read back.
- Damaged or blocked storage, no worker, double clicks, a whole farce, and the longest title at six sizes from 320 pixels, in dark mode.

### Bugs
**1. A good link doesn't open if the address has a login in it.** This is rare. The page copies its links without the login, so the sender has to have put it back for the friend.
- **Input.** Serve the site behind HTTP Basic authentication. In a fresh browser, open `http://guest:tea@HOST/#030207000000002b431f4eca4ad8`, which has the code of the ticket's case 1.
- **Right answer.** It's 3:45, Mrs Latch is to answer the kettle, and the code is gone from the address bar. The ticket says that a link is the page's address "wherever that's served", and that opening it puts the match on. The same code does open once `guest:tea@` is left out.
- **What it did.** The page loads, says "Something went wrong.", and shows A Wrong Number at 3:40 with no move made. The code stays in the address bar, and each reload does the same. Adding the code to the address of a tab that was opened with the login doesn't put the match on either.

### For the owner to decide
README.md allows each of these, so I don't count them as bugs. The first two lose a match without warning.
1. **Opening a link twice loses your own match.** Play two rounds of Once Bitten and open the link of case 1, and the programme offers "Back to Once Bitten". Open that link again, in the same tab or a new one. It now offers "Back to A Wrong Number", which is a copy of the match that's showing, and Once Bitten is no longer kept. Opening the link once and pressing "Start again" loses it too. Should a linked match that you haven't moved in push yours out?
2. **A move in one tab overwrites another tab's match.** Open the page in one tab, and that link in a second. Play two rounds of Once Bitten in the first, press "Take back" in the second, and reload the first. It shows the linked match, and offers nothing to go back to. Links make a second tab more likely than it was.
3. **Your own link costs you the prize,** as README.md already asks about. Do the telephone in A Wrong Number, copy the link and open it. "Two biscuits to be won" becomes "No biscuits to be won. You haven't played just the parrot.", though you have. "Back to" restores them.
4. **Choosing "Both, with a friend" by the arrow keys makes a move for you.** From "The parrot", press Down twice in the closed list, 0.3 s apart. It passes through "The housekeeper", and the page does the telephone. "Take back" undoes it.
5. **G does nothing just after a door is picked from its list,** since the list still has the focus. README.md says so, but "Rules" lists G with no such exception.

## 2027-01-08, at 0f68fe8
A second look at the same code, in the places that the review above left out. I found one small bug, in how trust is drawn. That review's bug and questions still stand.

### What I tried
All of it was on the released site, in Chromium. I didn't judge the sound by ear.
- 209 random finished matches, 81 of them made up, against a separate model of the rules. All 1,374 prompts were right, and so were the loudness figures, the calls on offer and the farces' 5,807 stage directions, heckles included. Each made-up scene could be won by its side.
- The sound of every one of those lines. None was silent, clipped or had a sample that wasn't a number. A linked farce is heard from its first line when "Watch the farce" is the first click or tap. A saved script had all its lines.
- 3,000 made-up scenes, for speed. The slowest opened in 0.15 s.
- Links at 14 odd addresses, with `@`, `//`, `%`, accents or a 9,000-character query. All opened.
- Leaving the page and coming Back, during a match and a farce, and after winning biscuits. Going offline, and a worker's script that's missing, wrong or stalled. The page plays on, except that it keeps "thinking" while that download is stalled.
- Keys with Ctrl, Alt or Caps Lock, held down, and after the focused button has gone. Tapping each door on a phone. Sizes from 320 to 2,560 pixels, a phone on its side, and high contrast.

### Bugs
**1. In high contrast, the cards show a trust of 1, 2 and 3 alike.**
- **Input.** Open the page in a fresh browser with forced colours on, as Windows' contrast themes have them. I used Chromium's emulation of `forced-colors: active`, both light and dark.
- **Right answer.** The Colonel's card shows 2, 2 and 3, and Tilly's shows 3, 3 and 3. README.md says that the cards show each resident's trust, and "Rules" says "The dots on a card are trust".
- **What it did.** Every meter is three empty dots, which ordinarily means no trust. A meter that's really at 0 differs only in being fainter. The tooltips have the right numbers, one at a time.

### For the owner to decide
An owner could fairly accept these, so I don't count them as bugs. The first loses moves without warning.
1. **The browser's Back can bring up an old position, and the next move overwrites the newer one.** This is question 2 above, but it takes only one tab. In Once Bitten, keep quiet for one round, to 3:35. Go to another site, return by typing the page's address, and keep quiet until 3:50. Press Back twice, and the page shows 3:35. Play a round and reload. It's 3:40, and the programme offers nothing to go back to. Should Back give the kept match, as a reload does?
2. **"Read the notices" can scroll the house out of sight on a narrow screen.** At 768 by 1024 with touch, open `#080207000000001337133713371337372e5bdb` and tap it. The whole house was showing, and now only part of its bottom floor is, so the forecast's trails can't be seen until you scroll back. In a 360 by 640 window with a mouse, none of the house is left, and the farce then plays out of sight too.
