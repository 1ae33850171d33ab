# Reviews

## 2027-01-08, of c8a4136

I drove the built page in Chromium on Linux, and found three bugs. None is a wrong answer in a table or a key.

### What I tried

- 2,246 random sketches, and *Tidy up* on 1,534 of them, against a separate model of the quantities, prices, four amounts and "not binding". All agreed.
- 1,836 ready figures with three versions, and 3,468 swaps. No blank could be copied, no table came back, no other version changed, and the model agreed with the swapped figures.
- Ten questions with 25 presses each. Both files were the same after a reload, and from the exam's link.
- Links that break the rules, a saved exam cut short, odd amounts and marks, markup in a title, drags, Escape, two tabs, and Back after forgetting.

### Bugs, worst first

**1. Opening an exam's link destroys her own exam, once that tab is closed or reloaded.**

- Input: add coffee, "Rent control" and bread, pick three versions, and press *Try another* on rent's C. Open a link to any other exam in a new tab, as a click in an e-mail does. Look at it, and close that tab.
- Right: she can get her exam back. README.md says that opening a link "can be undone", with no limit, and a sketch that a link replaces is kept for this very case. She never chose *Forget this exam*, which asks first.
- Seen: the link opens without asking. Her first tab now shows the link's exam, with Undo disabled, and the browser's storage has no copy of hers. Its questions, marks and picked figures are gone, so she can't save the keys for papers that she has printed. Opening the link in her own tab and then reloading does the same.

**2. A sketch with a long title in Hindi or Chinese can't be saved, and the page doesn't say so.**

- Input: under *Labels and scales*, paste this title, of which the field takes 90 letters: दिल्ली में किराया नियंत्रण का मकानों की मांग और आपूर्ति पर प्रभाव तथा उपभोक्ता अधिशेष में परिवर्तन. Choose *Save the figure as SVG*, or *Save the question and its key*.
- Right: a file, named for what's in it. The page allows the title, and an exam with a title as long does save.
- Seen: the download fails, no file is written, and the page shows no message. With 市 typed 75 times, the PNG saves but the question and its key don't. With 79, neither does. Other systems may treat such a name differently.

**3. A late swap lands in an exam that another tab opened from a link, and takes away its Undo.**

- Input: on scales of 200 units and $20, draw demand through (0, $17), (90, $17), (90, $12), (100, $12) and (100, $0), and supply through (0, $2), (80, $2), (120, $7) and (130, $20). Add it with a $12.50 ceiling, pick two versions, and open a second tab. Press *Try another* on B. While the first tab is looking, have the second open a link to the same exam under another title.
- Right: the link's exam stays as it came. README.md says that opening an exam's link stops the search, "so that a late swap never wipes out Redo or lands in another exam".
- Seen: on the seventh press, which took 0.8 s, the link's exam opened, and then its B was swapped. The second tab's Undo was then disabled. The other presses were too quick, so this will be rare.

### For the owner to decide

- **Should a limit that doesn't bind split a lettered area?** On bread's question, the solid $7 line cuts buyers' gains in two, and the triangle above it has no letter. The cell that holds A measures $227.50, but the key says that A is $250.
- **Should a title's numbers be flagged?** Title coffee "A $6 tax on coffee". Version B keeps that title over a figure tagged "Tax $10", with no warning.
- **Should mending a title keep the figures that she picked?** Change one letter and press *Replace*, and B goes back to the first one found. README.md says so, but the page's message doesn't, and new keys won't match papers already printed. It also happens with no change that she can see: open a tax question, choose Quota, turn on "The government sells the licenses", go back to the same tax, and replace. Undo brings the picks back.
- **Should a version's limit be allowed to be $0?** Take demand from (0, $18) to (90, $0), supply from (0, $3) to (100, $13), and a $1 floor. Version C asks about a floor of $0, which plainly can't bind.
- **Is the search quick enough, and does it find enough?** Bug 3's figure takes 13 s to get its versions, where README.md says "a moment", and again after a reload unless one was swapped. Of my 1,836 figures, 100 had no version B. Most had a price at the very top of the paper, or both curves upright together. The page said so each time.

## 2027-01-08, second review, of befa2be

I drove the built page in Chromium on Linux, looking where the review above didn't, and found one more bug. The code hasn't changed since that review, so its three stand.

### What I tried

- 5,659 random or tidied sketches, as they're drawn. On the 2,776 that were ready, I measured the cell that the lines enclose round each letter, and compared it with the key. That found the bug.
- On all of them, the 40,268 printed lines of working for areas were right, and no label was cut off or covered another. *Tidy up* took 1.7 s at most.
- Printing in dark mode, the longest table on A4, a phone's screen, a cancelled touch, dragging questions into order, and a title typed through a Japanese input method.
- Storage that's full or blocked, which the page warns of. Going offline before a search, a frozen tab, and Back after another tab's change.
- Slashes and control characters in a saved SVG's title, amounts typed in a German browser, and ten questions with long tables and a swap each.

### Bugs

**4. Under a subsidy, a ready figure can leave an area without a letter, so the key's letters don't add up to its answers.**

- Input: on scales of 20 units and $20, draw demand from (0, $12) to (6, $0), and supply from (0, $6) to (14, $20). Choose a $9 subsidy, which the page suggests. It says "Ready for an exam".
- Right: the triangle above the $11 line has a letter, and buyers' gains include it. SPEC.md asks for figures whose areas agree with their answers, README.md says that "the letters add up to each answer", and the question tells students to give each area by its letters.
- Seen: that triangle is shaded as buyers' gains, but has no letter on the key or the question. The key gives the free market's buyers' gains as A, $4, but the cell that holds A measures $3.75. With the subsidy it gives A + B + C, $25, and those measure $24.75. The amounts are right, and no note explains the difference.
- It also reaches a version when A is sound. On the same scales, draw demand from (0, $20) to (10, $0), and supply upright at 5 units. Add it with a $2 subsidy, and pick three versions. C's key gives net revenue as −(B), −$4, and sellers' gains as B + C, $52. But demand cuts an unlettered corner off B, which measures $3.75.
- It's rare. I found it in 4 of 176 ready subsidies on the scale of 20 units, in 1 of 204 on that of 40, and in none on the larger two.

### For the owner to decide

- **The first question above isn't only about bread.** A ceiling or a floor that doesn't bind cut a lettered area in over half of my 409 ready figures that had one.
- **Should a ceiling with no shortage be called "Binding"?** Draw demand through (0, $16), (50, $16) and (50, $0), and supply through (0, $4), (50, $4) and (50, $20), with an $8 ceiling. It's ready, and the key says "there's a shortage of 0 units". It binds only because the free price is taken as $10, the middle of the overlap. README.md gives that rule, but no note tells students.
- **Should a figure be ready if its cells are too thin to see?** On scales of 20 units and $2,000, draw demand from (0, $1,300) to (20, $1,100), and supply from (0, $100) to (10, $2,000), with a $200 subsidy. Areas C and F are $10 high, which is less than a curve's own thickness.
- **Should a refused amount be pointed out?** On coffee with a $3 tax, type "$9" as the amount and click *Add to exam*. The field goes back to 3.00, the $3 figure is added, and the only message says that it was added.
