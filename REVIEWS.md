# Reviews

## 2027-01-08, at 4ca711d

One bug was found. Everything was tried on the built page in Chromium, and not on a real tablet.

### Bug: a code that's cut short can be accepted, and a child is lost without warning

**Input.** Enter four children, in The Linden zone and with every paper here:

1. New here, Grades 1 to 5, "At home, or not in school".
2. Returning.
3. New here, Kindergarten.
4. New here, Kindergarten.

Their pass has the code `H5YX-52T5-T5MB-22`. Tap Next family and Enter a code, and leave off the last
group, as from a cropped photograph: `H5YX-52T5-T5MB`.

**The right answer** is "That code isn’t right. Check it and try again.", with nothing changed.
README.md says that a code that's cut short is refused.

**What the page did.** It accepted the code and brought back three children, each with a desk. It
offered Family pass, and the new pass has no Child 4.

**Other inputs.**

- Two children's `H5YM-YKYM-22`, typed as `H5YM-YKYM`, brings back one child. Three children's
  `H5YS-T6T6-BD22`, typed as `H5YS-T6T6-BD`, brings back two. Working out the codes of about a million
  families in the zone, with two to four children, gave about 1 in 1,000 that can be cut like this.
- It goes the other way too. The ticket's code for three children, typed with two characters extra as
  `H5T5-YM52-TWD3-22`, is accepted. It adds a Child 4 with four answers that nobody gave, who is then
  due a custody card. By the same working, more than nine codes in ten take that ending.

### For the owner to decide

These look deliberate, and README.md gives each, but they could hurt a family.

1. **Take back also drops card answers, which its line doesn't mention.** The ticket asks for a line
   after every answer, naming what Take back would take back. A card gets none, to keep it secret.
   Take two new children in the zone, with no lease and both birth certificates, and show the housing
   card on the second child's tab. After "Somewhere temporary", both go to Desk 2, and the line reads
   "Last answer (Birth certificate): Yes, it’s here". Take back removes that answer and the housing
   one. The first child loses the desk too, and the parent has to answer the card again. If the last
   spoken tap only kept an answer, the card's answer is all that Take back removes.
2. **A code can give a child's number to a sibling.** Enter three unnamed children, and remove the
   first. The pass says "Child 2: form E-33" and "Child 3: form E-31". Its code brings them back as
   Child 1 and Child 2, so Child 2 has E-33 on the family's paper and E-31 on the tablet.
3. **A slow double tap that drifts still answers the next question.** Two touches on "No, new here",
   0.43 seconds and 40 pixels apart, also recorded "Outside Millbrook". The line does show it.
4. **A pass that takes two pages can part a name from its papers.** With ten children, the eighth's
   name ends page 1, and that child's boxes start page 2 under no heading. Nothing is cut off.

Three more were settled in earlier tickets, and behave as settled. Next family, 8 pixels from Add a
sibling, clears a finished family in one tap. Changing the lease to "Yes, it’s here" overrides
"Somewhere temporary". The form's number, on the result and the pass, tells a card's answer to anyone
who knows the key.

### Tried, with no fault found

- 12,000 random steps against a separate model of the district's policy: answers, holding back, cards,
  corrections, Take back, erasing, siblings, names, passes and codes. They reached all twelve forms.
  The question, desk, form, papers, notes, line, number of leaves and pass agreed throughout, and the
  clerk's side never held a delicate word, even in its markup.
- The fit of each child's screen, and of the pass in both languages, at 1024 by 768 and 768 by 1024,
  over random families of up to four children, unnamed and with long names. Passes for four to ten
  children were printed to PDF.
- Double taps by touch in twenty places, either way up, on the same spot and 25 pixels off. None within
  0.3 seconds recorded an answer or took one back.
- Names with markup, emoji, Arabic or only spaces, and the same name twice. A name still being composed
  on a keyboard when the child or family changes, and Undo and Redo after Next family.
- Codes with fancy dashes, typed twice, empty, with one character missing or extra, and of 100,000
  characters. Escape on a card and on the pass, dark mode, the warning on leaving, and storage.

## 2027-01-08, a second review, at 75e8c04

No new bug was found. The one above is still there: `H5YX-52T5-T5MB` brings back three children. This
review looked where the first didn't, on the released site in Chromium with emulated touch. No real
tablet or printer was used.

### For the owner to decide

None of these breaks the spec, but each could hurt a family.

1. **A custody card doesn't say which unnamed sibling it's about, and a code leaves them all unnamed.**
   Ana (Kindergarten) lives with her parent, and Ben (Pre-K) is fostered. Both are new, in the zone,
   with the lease and no birth certificate. Their pass has Ana on E-33, Ben on E-12, and the code
   `H5T6-N6QA-CH`. Enter it, and each child goes straight to a card, with no spoken question first.
   Both cards read "About this child. Who has custody of this child?", with no number or grade, and
   they cover the tabs. A parent who takes the first for Ben's gets E-12 for Ana and E-31 for Ben, and
   can't see the answers again to check. Typing the names first puts them on the cards.
2. **A quick double tap that drifts can still do something.**
   - Closing the pass can lose Take back. At 768 by 1024, finish a new child in the zone with Grades 1
     to 5, "At school, in English" and both papers, and open the pass. Touch the middle of Close twice
     in 0.2 seconds, the second time 30 pixels to the right. That reopens the birth certificate's note,
     so its question replaces the result, and the "Last answer" line goes. No answer changes.
   - With the processor slowed twenty times, two touches on "No, new here", 0.2 seconds and 40 pixels
     apart, also answered the part of town in two tries of six. Slowed up to fifteen times, they never did.
3. **A photograph of a large family's pass can miss a paper.** README.md says that the pass may scroll.
   With six children like the one in item 2, at 1024 by 768, the sixth's "Last report card" is below
   the edge. With 690 pixels of height, as under a browser's toolbar, all of that child's list is.
   Upright, it all fits.

### Tried, with no fault found

- Other slips in the codes of 75,000 families, worked out from the code's layout: look-alikes misread
  throughout (5 and S, 2 and Z, and five more pairs), groups swapped, dropped or repeated, and characters
  swapped across a third. Apart from the ending "22" above, one got through, which is about what chance
  allows: `P5T3-YVT3-N54N-F3` without its third group. Two wrong characters never do, for up to six children.
- A three-child visit at seven other tablet sizes, from 600 by 960 to 1280 by 700, and on a phone. No
  button was covered, and nothing ran off the side. Turning the tablet in the middle of a card, and
  swiping a card or a pass that has to scroll.
- Double taps that drift up to 20 pixels in fourteen places, either way up, checked for any effect at
  all, and not just for an answer. Double taps on Remove and on its dialog never removed two children.
- A card under a held finger with forced colors, more contrast and reduced motion, and under two
  fingers. The screen after a card is the same to the pixel, whichever reply was touched. The choices'
  order varies between loads of the page.
- Printing passes for four and six children in dark mode, sideways and after scrolling. Four children
  took one page each time.
- Losing the network after the page has loaded, the clock going back, and the page being frozen
  mid-visit. Eighty families in a row added no elements or listeners after the first twenty.
- Back, with Stay and with Leave. After Leave, Forward brings the family back, and Next family clears it.
- Escape, three times over, on every dialog. Undo and Redo across siblings' names. Removing the child
  on whose tab the housing card was answered. Names in the markup and the accessibility tree after
  Next family.
