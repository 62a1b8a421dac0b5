# Reviews

## 8 January 2027, at f68f02b

Two bugs were found. Neither is in the arithmetic, and each needs unlucky timing or a second tab.

### What was tried

The built page was driven in Chromium, with key presses and clicks. These were all right:

- 170 random steps against a separate model, with stones, wastage, loss, pieces taken back, conversions both ways, payments, carrying forward and reloads, up to 100 kg a piece. Every balance and refusal agreed.
- Bought from us by mouse and by keys, odd names, numbers and dates, double clicks, and shortcuts inside dialogs.
- Restoring a backup and getting the replaced bills back, a backup cut short, a full storage, a killed browser, a tab closed just after a save, and a frozen tab.
- A 390-pixel screen, PDFs at A4 and A5, 9,000 bills, a bill of 500 lines, and a customer with 10,000 ornaments. Nothing was printed on paper.

### Bugs, worst first

**1. Yesterday's price and date are offered as today's, for up to 30 seconds after the day changes.**

- Input: on 8 January, start a bill for Shah with 100 g of opening gold, and set Today's price to 1,42,000. Leave the page open while the computer sleeps. On waking it on the 9th, carry the bill forward and press Convert gold straight away. Type 10 g, and add it. The sleep was imitated by freezing the tab and moving its clock on 16 hours.
- Right answer: the new bill is dated 9 January, and the rate is blank. README.md says "Today's price lapses at midnight."
- What it did: the bill was dated 8 Jan 2027, and the rate was filled in with 1,42,000. That stayed in the open form after the top bar's price had lapsed, and was saved as the agreed rate with no warning.
- It needs no sleep. On a page opened at 23:59:55, a new conversion still got the old price at 00:00:21.

**2. Carry forward opens a second account at zero, if another tab has renamed the customer.**

- Input: Shah's bill 2 closes at 19.120 g and ₹1,000.00. In one tab, open Carry forward to a new bill, which says that those will be carried. In another, rename Shah to "Shah & Sons". Press Start the bill in the first.
- Right answer: a refusal. README.md says "A form is refused if another tab has changed or removed what it shows."
- What it did: the form swapped its note for a new customer's blank fields, with no warning. Bill 3 opened for a separate "Shah" at 0.000 g and ₹0.00, and bill 2 stayed open. So the customer's newest bill leaves out all that they owe.
- It isn't refused either if the other tab carries bill 2 forward first. Its note changes to bill 3, and it closes that bill, still empty, and starts bill 4.

### For the owner to decide

Each of these was seen, and could hurt. The ones that could cost gold or money in ordinary use come first.

1. **One piece out of a lot loses the whole lot's stones.** Sell ten 18K rings as one line of 60 g with 20 ct of stones. Choose it in Bought from us, and type 6 g for one ring. All 20 ct come off, so 1.500 g is credited, where that ring's 2 ct would leave 4.200 g. The stones are in view, but nothing says to correct them.
2. **A choice drops stones that were typed by hand,** as README.md says. Type 5 g of lac, and then choose a 35.5 g Kada of 22K. The lac goes without a word, and the form credits 32.518 g in place of 27.938 g.
3. **Enter under "No matches" adds the piece that was chosen before.** Choose Chain, type "kada" in Bought from us, and press Enter. The Chain is added to the bill.
4. **A piece can be taken back twice,** with no sign that it has come back before. The ticket asks for that, for the sake of lots.
5. **"12.500" is taken as ₹12.50,** though it's likelier to be a slip for 12,500. A percent with three decimals is refused.
6. **An open conversion can change sides.** Shah owes 19.120 g, and 10 g at ₹1,42,000 is typed. Another tab then adds 50 g of 999 as old gold. The form's preview changes, and it saves a credit of ₹1,42,000 in place of that charge.
7. **Two tabs at the same instant.** One of two payments to one customer was lost, which is an accepted limit. Bills started 5 ms apart for two different customers both got number 2, which that limit doesn't cover. At 20 ms they didn't.
8. **A backup that's altered but still adds up is restored.** A gross weight on an open bill that was changed from 20 to 29 was taken. So was a misspelled `wastage`, which dropped 0.800 g from the debt.
9. **An account that can't be read is in no backup,** even the one that's made before a restore erases it. The question says that it will be erased. Until then, that customer's new bill opens at nothing, under a warning.
10. **Three more accepted limits are as README.md says.** A restored and renamed sample gave a second real bill 1. A backup with a huge number raised every later one for good. A backup from a tab that was told to reload lacked the other tab's payment.

### What the claims permit

These four slips were planted together in a scratch copy, and all 145 claims were still proved. None is in the program.

- An ornament's form drops all its stones, so they're weighed as gold.
- Bought from us lists another customer's ornaments.
- A portion that's typed as money ignores the rate's fineness.
- A restore checks no account's bounds.
