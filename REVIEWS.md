# Reviews

Bugs 1 to 4 have since been fixed, and replacing a project now asks first (question 7). The owner accepted the
other findings as they are, and README.md gives them as limits.

## 2027-01-09, at 35cf3d8

In Chromium, I tried pins and their settings by keyboard, adding and removing settings, two tabs, full
storage, replacing a project and getting it back, a file cut short, 300 random steps, 50,000 callers,
12,000 ratings, and pictures at 1280 and 320 px. On 100 random projects of one or two steps, with pins,
choices, headroom and sound, the ladder and its counts matched a search of every ladder that the page
considers. I also gave the two readers some 60 odd pastes. There are two bugs.

### Bug 1: a semicolon in a CSV's notes loses the row, or gives the caller a wrong speed

Give this to Paste callers, with the example's curves:

    Name,Download,Upload,Notes
    Ana,3000,100,"wifi; upstairs"
    Bo,3000,100,wifi; upstairs
    Cy,500,400,ok
    Dee,3000,100,retested; 2800; 950

**Right:** four callers, with Ana, Bo and Dee at 100 kbps, so 1 of 4 is readable. This is ordinary CSV, and
README.md says that other columns "are ignored wherever they stand", and that a heading of this kind makes a
row's connection the slower of its two speeds.

**Seen:** "2 of 2 callers would get readable signing". Ana and Bo are left out, each as "has no download
speed that can be read", which is false. With no warning, Dee becomes a caller named
`Dee,3000,100,retested`, at 950 kbps, and is listed as readable.

Such rows are left out in other pastes too:

- `Ana,"wifi; upstairs",300` under `Name,Notes,Speed` "doesn't end with a speed".
- A speed test whose browser column has `"Mozilla/5.0 (Windows NT 10.0; Win64; x64)"` "has no
  download speed".
- In Paste ratings, `360p,25,200,30,"hands blur; face ok"` under `Size,FPS,kbps,Rating,Comment` "needs a
  picture size", so the curve is fitted without that rating.

### Bug 2: the arrow keys go on to move a different pin

Enter the ticket's case 4: at most three steps, with pins at 200 kbps (360p), 500 (480p) and 1,200 (720p).
Focus step 3 on the chart, and press the left arrow 15 times, as holding it down would.

**Right:** only the 720p pin moves, or else it stops where it would no longer fit. The pin at 500 was never
chosen, so it stays there.

**Seen:** the 13th press takes the 720p pin to 890, where no step fits. The focus is then on the 480p pin,
and the next two presses move that to 480 kbps. The saved pins are 200, 480 and 890, and the page has no
warning left on it. The right arrow then moves the 480p pin too, and doesn't bring the 720p one back.

If the focus falls on a step that isn't pinned, the keys add a pin. That needs no choice of setting. With
at most two steps, pinned at 5,000 and 6,000 on "Best", press Shift and the right arrow three times on
step 1. The pins are then 230, 6,000 and 6,100, and five callers lose a readable picture.

### For the owner to decide

I saw each of these. They follow README.md or the ticket, or neither rules them out, but they could hurt.

1. **Should an unpinned step take a lower setting, when the best would outscore a pin above it?** Paste the
   ratings `480p,30,200,50`, `480p,30,600,72`, `480p,30,1000,80`, `720p,30,400,85` and `720p,30,1000,95`,
   and callers at 700, 800 and 1,200. With two steps, pin 1,000 on 480p. The other step goes at 390, and
   two callers are unreadable. A step of 480p at 700 would make all three readable, but has to be pinned by
   hand. So the page overstates what sending 480p has to cost.
2. **Should a pin with no step have its own Unpin?** It has no tag to move and no pin button, so only Undo,
   making it fit again, or "Unpin all" gets rid of it. The last forgets every other pin and choice.
3. **Should a pin take any rate?** A drag or a key gives only two significant digits, as from 1,200 to
   1,300, so a ladder that runs at 1,250 or 365 kbps can't be entered.
4. **Should a second heading be obeyed, or stop the paste?** Paste callers opens on the old text, so it's
   natural to add an export to it. After `Name,Speed (Mbps)` and `Ana,2`, the lines `Name,Speed (kbps)` and
   `Bo,90` give Bo 90,000 kbps. Only the second heading is reported.
5. **Should these be reported, since each makes a slow caller look fast?**
   - `Ana,3,90` under `Name,Download (Mbps),Upload (Kbits/s)` is 3,000 kbps, as that unit isn't known.
   - `0.1,5` under `Up (Mbps),Down (Mbps)` is a caller named "0.1", at 5,000 kbps.
   - `90,25` under `Speed (kbps),Plan speed (Mbps)` is a caller named "90", at 25,000 kbps.
   - `Ana,3000,250` under `Name,Download,Upload,Ping`, having lost its upload, is 250 kbps.
6. **Should these rows be kept apart?** All those named `-` or `No caller ID` are one caller. So are all the
   tests against one server, under `Server Name,Download,Upload`. Rows named `Total` or `Average` are callers.

## 2027-01-09, at c6326b0

A second review of the same code, which looks where the first didn't. In Chromium, on the released site, I
tried dragging by mouse and by touch, cancelled drags, the sliders, the ends of Undo, blocked storage,
sorting and searching the callers, the downloads, opening a file twice, fitting awkward ratings, and some 20
more pastes. On 60 random projects of 3 to 8 steps and up to 12 settings, with pins on "Best", headroom and
sound, the ladder did as well as a search of my own. There are three more bugs. The two above are still open.

### Bug 3: under a "Surname" column, everyone with the same first name is one caller

Give this to Paste callers, with the example's curves:

    First name,Surname,Speed
    Ana,Lopez,100
    Ana,Smith,3000
    Ana,Chen,900
    Bo,Lee,900

**Right:** four callers, of whom three are readable, as with "Last name" in place of "Surname". SPEC.md counts
each caller once, and README.md says that a name is any column "whose heading ends in 'name'".

**Seen:** "1 of 2 callers would get readable signing". The three Anas are one caller, "Ana", at 100 kbps, and
the ladder has lost its 720p step. The dialog does say "First name tells callers apart", but no line is
reported, and the page has no warning.

`Name,Surname,Download,Upload` merges people too. "Username" and "CallerID" go wrong the other way: under
`Username,Speed`, the rows `ana,100`, `ana,900` and `ana,800` are three callers, of whom two are readable.
They should be one, who's unreadable.

### Bug 4: a line break in a quoted cell loses callers, and makes up others

A spreadsheet writes this for addresses of two lines:

    Name,Address,Speed
    Ana,"1 High St
    Leeds, UK",100
    Bo,"9 Mill Rd
    Leeds, UK",3000
    Cy,York,400

**Right:** Ana at 100, Bo at 3,000 and Cy at 400, so 2 of 3 are readable. If a caller has to be on one line,
both halves of each row should be reported. Either way there's no caller named Leeds, since README.md says
that only the names and IDs say who a caller is, and that nobody is made up.

**Seen:** "1 of 2 callers would get readable signing". They're Cy and "Leeds", at 100 kbps, who is Ana and Bo
merged. Only lines 2 and 4 are reported, each as "doesn't end with a speed".

Below, ⏎ is the line break. Under `Name,Download,Upload,Notes`, the row
`Ana,3000,100,"Retested⏎Monday,2800,950⏎Tuesday,2900,900"` adds a readable caller named Monday, at 950 kbps.
In Paste ratings, `360p,25,"blurry⏎hands",200,30` under `Size,FPS,Comment,kbps,Rating` is left out, as "needs
a data rate". None of these has a semicolon, so this isn't bug 1.

### Bug 5: a slider whose touch is interrupted shows a limit that isn't saved

This one is small. On a touch screen of 390 px, with the example, drag Headroom to 34%, and have the touch
cancelled before the finger lifts, as a phone does when something interrupts it. I sent the cancel with
DevTools' `Input.dispatchTouchEvent`, and had no real phone.

**Right:** either the slider goes back to 0, or 34% is saved and can be undone. README.md says that headroom
is "saved and undone like the other limits".

**Seen:** the page goes on showing 34% and "193 of 240", but Undo is disabled and nothing is stored. A reload
gives 0% and "207 of 240", with no warning.

### More for the owner to decide

I saw each of these too. README.md doesn't rule them out, but they could hurt.

7. **Should replacing a project ask first, or keep a copy?** "Start empty" and "Load the example" overwrite
   the only saved project at one click, and say "Undo brings back what you had". It doesn't after a reload, a
   change in another tab, or 100 more changes. Each press of an arrow key is a change, so taking Sound to 128
   by keyboard is enough to lose the project for good.
8. **Should a step be able to go back to the first readable rate?** With at most one step, the example's is at
   183 kbps. Drag it away and back, or just 4 px downward, and it's pinned at 180, where "0 of 240" are
   readable in place of 207. The right arrow skips to 190. The page does give the cost, and Undo mends it.
9. **Should a fitted curve follow a sudden rise?** It has at most five handles. Rate one setting 10, 12, 15,
   20, 85, 88, 90, 92 and 93 at 100, 150, 200, 300, 400, 600, 800, 1,200 and 2,000 kbps. The curve gives 68.8
   at 400, which is unreadable, though viewers gave it 85. The page only says that it misses by 6.0 on average.
