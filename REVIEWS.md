# Reviews

## 2027-01-08, at 4ca711d

One bug was found. Everything was tried on the built page in Chromium, and not on a real tablet.

### Bug: a code that's cut short can be accepted, and a child is lost without warning

**Input.** Enter four children, in The Linden zone and with every paper here:

1. New here, Grades 1 to 5, "At home, or not in school".
2. Returning.
3. New here, Kindergarten.
4. New here, Kindergarten.

Their pass has the code `H5YX-52T5-T5MB-22`. Tap Next family and Enter a code, and leave off the last
group, as from a cropped photograph: `H5YX-52T5-T5MB`.

**The right answer** is "That code isn’t right. Check it and try again.", with nothing changed.
README.md says that a code that's cut short is refused.

**What the page did.** It accepted the code and brought back three children, each with a desk. It
offered Family pass, and the new pass has no Child 4.

**Other inputs.**

- Two children's `H5YM-YKYM-22`, typed as `H5YM-YKYM`, brings back one child. Three children's
  `H5YS-T6T6-BD22`, typed as `H5YS-T6T6-BD`, brings back two. Working out the codes of about a million
  families in the zone, with two to four children, gave about 1 in 1,000 that can be cut like this.
- It goes the other way too. The ticket's code for three children, typed with two characters extra as
  `H5T5-YM52-TWD3-22`, is accepted. It adds a Child 4 with four answers that nobody gave, who is then
  due a custody card. By the same working, more than nine codes in ten take that ending.

### For the owner to decide

These look deliberate, and README.md gives each, but they could hurt a family.

1. **Take back also drops card answers, which its line doesn't mention.** The ticket asks for a line
   after every answer, naming what Take back would take back. A card gets none, to keep it secret.
   Take two new children in the zone, with no lease and both birth certificates, and show the housing
   card on the second child's tab. After "Somewhere temporary", both go to Desk 2, and the line reads
   "Last answer (Birth certificate): Yes, it’s here". Take back removes that answer and the housing
   one. The first child loses the desk too, and the parent has to answer the card again. If the last
   spoken tap only kept an answer, the card's answer is all that Take back removes.
2. **A code can give a child's number to a sibling.** Enter three unnamed children, and remove the
   first. The pass says "Child 2: form E-33" and "Child 3: form E-31". Its code brings them back as
   Child 1 and Child 2, so Child 2 has E-33 on the family's paper and E-31 on the tablet.
3. **A slow double tap that drifts still answers the next question.** Two touches on "No, new here",
   0.43 seconds and 40 pixels apart, also recorded "Outside Millbrook". The line does show it.
4. **A pass that takes two pages can part a name from its papers.** With ten children, the eighth's
   name ends page 1, and that child's boxes start page 2 under no heading. Nothing is cut off.

Three more were settled in earlier tickets, and behave as settled. Next family, 8 pixels from Add a
sibling, clears a finished family in one tap. Changing the lease to "Yes, it’s here" overrides
"Somewhere temporary". The form's number, on the result and the pass, tells a card's answer to anyone
who knows the key.

### Tried, with no fault found

- 12,000 random steps against a separate model of the district's policy: answers, holding back, cards,
  corrections, Take back, erasing, siblings, names, passes and codes. They reached all twelve forms.
  The question, desk, form, papers, notes, line, number of leaves and pass agreed throughout, and the
  clerk's side never held a delicate word, even in its markup.
- The fit of each child's screen, and of the pass in both languages, at 1024 by 768 and 768 by 1024,
  over random families of up to four children, unnamed and with long names. Passes for four to ten
  children were printed to PDF.
- Double taps by touch in twenty places, either way up, on the same spot and 25 pixels off. None within
  0.3 seconds recorded an answer or took one back.
- Names with markup, emoji, Arabic or only spaces, and the same name twice. A name still being composed
  on a keyboard when the child or family changes, and Undo and Redo after Next family.
- Codes with fancy dashes, typed twice, empty, with one character missing or extra, and of 100,000
  characters. Escape on a card and on the pass, dark mode, the warning on leaving, and storage.
