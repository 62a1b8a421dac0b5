# Reviews

Each review describes the page as it was then. Since these two, both of the first one's bugs have been fixed, and so has its second point for the owner. So have the second one's bugs 1 and 3. The other findings stand.

## 8 January 2027, at f68f02b

Two bugs were found. Neither is in the arithmetic, and each needs unlucky timing or a second tab.

### What was tried

The built page was driven in Chromium, with key presses and clicks. These were all right:

- 170 random steps against a separate model, with stones, wastage, loss, pieces taken back, conversions both ways, payments, carrying forward and reloads, up to 100 kg a piece. Every balance and refusal agreed.
- Bought from us by mouse and by keys, odd names, numbers and dates, double clicks, and shortcuts inside dialogs.
- Restoring a backup and getting the replaced bills back, a backup cut short, a full storage, a killed browser, a tab closed just after a save, and a frozen tab.
- A 390-pixel screen, PDFs at A4 and A5, 9,000 bills, a bill of 500 lines, and a customer with 10,000 ornaments. Nothing was printed on paper.

### Bugs, worst first

**1. Yesterday's price and date are offered as today's, for up to 30 seconds after the day changes.**

- Input: on 8 January, start a bill for Shah with 100 g of opening gold, and set Today's price to 1,42,000. Leave the page open while the computer sleeps. On waking it on the 9th, carry the bill forward and press Convert gold straight away. Type 10 g, and add it. The sleep was imitated by freezing the tab and moving its clock on 16 hours.
- Right answer: the new bill is dated 9 January, and the rate is blank. README.md says "Today's price lapses at midnight."
- What it did: the bill was dated 8 Jan 2027, and the rate was filled in with 1,42,000. That stayed in the open form after the top bar's price had lapsed, and was saved as the agreed rate with no warning.
- It needs no sleep. On a page opened at 23:59:55, a new conversion still got the old price at 00:00:21.

**2. Carry forward opens a second account at zero, if another tab has renamed the customer.**

- Input: Shah's bill 2 closes at 19.120 g and ₹1,000.00. In one tab, open Carry forward to a new bill, which says that those will be carried. In another, rename Shah to "Shah & Sons". Press Start the bill in the first.
- Right answer: a refusal. README.md says "A form is refused if another tab has changed or removed what it shows."
- What it did: the form swapped its note for a new customer's blank fields, with no warning. Bill 3 opened for a separate "Shah" at 0.000 g and ₹0.00, and bill 2 stayed open. So the customer's newest bill leaves out all that they owe.
- It isn't refused either if the other tab carries bill 2 forward first. Its note changes to bill 3, and it closes that bill, still empty, and starts bill 4.

### For the owner to decide

Each of these was seen, and could hurt. The ones that could cost gold or money in ordinary use come first.

1. **One piece out of a lot loses the whole lot's stones.** Sell ten 18K rings as one line of 60 g with 20 ct of stones. Choose it in Bought from us, and type 6 g for one ring. All 20 ct come off, so 1.500 g is credited, where that ring's 2 ct would leave 4.200 g. The stones are in view, but nothing says to correct them.
2. **A choice drops stones that were typed by hand,** as README.md says. Type 5 g of lac, and then choose a 35.5 g Kada of 22K. The lac goes without a word, and the form credits 32.518 g in place of 27.938 g.
3. **Enter under "No matches" adds the piece that was chosen before.** Choose Chain, type "kada" in Bought from us, and press Enter. The Chain is added to the bill.
4. **A piece can be taken back twice,** with no sign that it has come back before. The ticket asks for that, for the sake of lots.
5. **"12.500" is taken as ₹12.50,** though it's likelier to be a slip for 12,500. A percent with three decimals is refused.
6. **An open conversion can change sides.** Shah owes 19.120 g, and 10 g at ₹1,42,000 is typed. Another tab then adds 50 g of 999 as old gold. The form's preview changes, and it saves a credit of ₹1,42,000 in place of that charge.
7. **Two tabs at the same instant.** One of two payments to one customer was lost, which is an accepted limit. Bills started 5 ms apart for two different customers both got number 2, which that limit doesn't cover. At 20 ms they didn't.
8. **A backup that's altered but still adds up is restored.** A gross weight on an open bill that was changed from 20 to 29 was taken. So was a misspelled `wastage`, which dropped 0.800 g from the debt.
9. **An account that can't be read is in no backup,** even the one that's made before a restore erases it. The question says that it will be erased. Until then, that customer's new bill opens at nothing, under a warning.
10. **Three more accepted limits are as README.md says.** A restored and renamed sample gave a second real bill 1. A backup with a huge number raised every later one for good. A backup from a tab that was told to reload lacked the other tab's payment.

### What the claims permit

These four slips were planted together in a scratch copy, and all 145 claims were still proved. None is in the program.

- An ornament's form drops all its stones, so they're weighed as gold.
- Bought from us lists another customer's ornaments.
- A portion that's typed as money ignores the rate's fineness.
- A restore checks no account's bounds.

## 8 January 2027, a second look, at 043ed14

Three more bugs were found, all small. The code hasn't changed since the review above, so its two bugs are still open.

### What was tried

The built page was driven in Chromium, in places that the review above doesn't mention. These were all right:

- Typing whole lines ahead of the page, with the processor slowed 20 times. Caps Lock, touch, Hindi typed through an input method, and a mouse that rests over the suggestions.
- Years of two, five and six digits, 23 ways to write a purity, and the largest weight at the largest rate and making charge, checked to the paisa.
- Searching and sorting All bills, the copied message, Back over a form or a deletion's question, and Back to a page that another tab had changed meanwhile.
- Site data cleared under an open page, and a page served without HTTPS. A restore that's repeated, runs out of room, or is followed at once by a reload or a killed browser.
- 30,000 bills, which open in about 3 seconds, and one customer with 1,000 bills. Two tabs that saved that customer 0.2 seconds apart lost nothing.
- PDFs of a bill of over ₹1 crore, in dark mode and on two A5 pages. Nothing was printed on paper, and no real phone was used.

### Bugs, worst first

**1. The page's own price for some gold buys a milligram less than that gold.**

- Input: set Today's price to 1,42,000 for 995. Shah takes 20 g of 22K with a wastage of 4, and owes 19.120 g. The page says that this would be ₹2,72,868.34, and charges just that for "All 19.120 g". Convert 2,72,868.34 as rupees' worth, and add a payment of the same sum.
- Right answer: 19.120 g is converted, and both balances are settled. README.md says that a sum buys "the most whole milligrams that it pays for", and this sum is the bill's price for 19.120 g.
- What it did: it converted 19.119 g for ₹2,72,854.07. The bill closed with Shah owing 0.001 g, and the shop owing ₹14.27.
- The claim permits this, since it goes by the price before rounding. By calculation, it happens to half of all weights at this rate for 995 or 999, and to none at this rate for pure.

**2. A crash just after Today's price is changed brings back the earlier price.**

- Input: Today's price is 1,42,000. Change it to 1,45,000, and convert 10 g at that rate. Kill the browser two seconds later, as a stand-in for a power cut. Open it again, and press Convert gold.
- Right answer: 1,45,000, or else no price or a warning. The page had taken the new price, and the conversion that was made after it was kept.
- What it did: the top bar and the form both had 1,42,000 as today's, with no warning. That's ₹3,000 short on every 10 g.
- The price was lost when the browser was killed 1, 3 or 4.5 seconds after the change, and kept at 8.

**3. The Purity field says to write 21K, and then refuses it.**

- Input: add a piece of 10 g, and type 21 as its purity. The form says "Karats or percent? Write 21K or 21%." Type 21K.
- Right answer: either 21K is taken, or the form doesn't tell the clerk to write it. Gold from the Gulf is often 21K.
- What it did: it refused with "Enter a purity such as 22K, 916 or 91.6." The only one of its two suggestions that it takes is 21%, which gives 2.100 g where 21K is 8.750 g. 22.5 goes the same way.

### For the owner to decide

Each of these was seen, and could hurt.

1. **A rate for one gram is taken as the rate for ten.** With Today's price at 1,42,000, an agreed rate of 14,200 settled 10 g for ₹14,200. Nothing remarks on a rate that's a tenth of the day's.
2. **A full stop makes another customer.** "M/s. Jain" owes 50 g. Typing "M/s Jain" suggests nothing, and opens a second account at zero. Correcting that name is refused, so its bill has to be deleted and typed again. Yet "Ramlal" is taken for "Ram Lal", as README.md says, and the note about carrying forward doesn't name whose bill it is.
3. **The sample passes for a real customer.** Typing "Mehta" in New bill suggests it with no mark, and carries forward its made-up 25.112 g and ₹1,69,058.00. The bill is then marked on screen, and what's added to it is left out of the totals. Neither a printed sample nor its message says that it's one.
4. **Two tabs can each settle the same rupees.** Both had a new payment open with "All ₹1,000.00". Both were saved, and the shop then owed ₹1,000.00. The same is refused for gold.
5. **The page that's signed may not say whose bill it is.** On a bill of two pages, the second has both balances and the signatures, but no customer, number or date.
6. **The question before a deletion says little.** For a customer's only bill, which opened with 500 g, it's just "Delete bill 3? This can't be undone." It doesn't give the name, or say that the whole account goes.
7. **A message doesn't explain its rupees.** The sample's necklace has ₹78,008.00 with no word of stones or making. Gross weights, a payment's note and the shop's name are left out too.
8. **A narrow phone cuts off the Rupees column.** At 360 pixels, a bill of over ₹1 crore hides its paise until the table is scrolled sideways. At 390 it fits.
