# Notes

## Open questions
There are none.

## Rules that always hold
### Who may do what
- A **visitor** can search by tune, browse the catalog, and see and hear each theme.
- A **customer** is anyone who has joined. They can also reserve a copy, and see and cancel their own reservations. Nobody reserves in their name, and no other customer can see or change their reservations.
- Only a **seller** changes pieces, themes, editions and stock, sees every reservation, and marks one ready, collected or put back. An **admin** is a seller who also gives out roles.
- Once an admin who has accepted is disabled or demoted, no earlier invitation can make anyone a seller or an admin, unless an admin promotes its invitee afterward. That's a new decision, so the old link then gives the new role.

### Finding a tune
- The key of a theme never affects any rank, even if each theme is moved to a different key.
- One wrong, missing or extra press never drops the right piece from the results, from any theme's first note, or from any later note where ten presses are compared. It may be among the long shots, so those can always be reached.
- Each piece that's close enough is listed once, and no other is listed. Adding a theme never drops its piece or lowers its score.
- A piece is never listed below one with a lower score. An exact match from a first note comes before all the rest, and the best result is never a long shot.
- A result says “Exact match” only if every press was compared, and none slipped.
- The number in “3 pieces could be it” is the number of cards on that heading's pages. Their ranks run from 1 with no gap, and none is a long shot.
- A suggested edition is never too hard for the customer, for another instrument, or out of stock.

### Stock and reservations
- The shop never promises more copies than it has, so two customers can never both reserve the last one. A reserved copy can't be sold, counted away or removed, and its edition's instrument and level can't change.
- Every sale that a seller enters is counted exactly once, or she's told that it wasn't. If the page can't find out, she's told to check.
- Editions and reservations belong to the whole piece, and changing its themes never touches them.
- A customer reserves at the price that they saw, which is the edition's at that moment, and it doesn't change.
- Collecting a copy takes it out of the stock. Canceling or putting it back frees it for others, and leaves the stock as it was. A reservation that has ended stays ended, so no copy is collected twice.
- Disabling an account puts back all of its open reservations in the same step, and nobody else's. Enabling it doesn't restore them, and if disabling is refused, nothing is put back.
- One account can't flood the shop's records. It adds at most 25 reservations in a day, besides those that a seller deals with.

## Other rules that a user would notice
These add to what SPEC.md and README.md say.

### Pieces and themes
- A piece's first theme is named “Opening”. It's corrected with the piece, and can't be renamed or removed. The others can be, and stay in the order entered.
- A theme's name is trimmed, and differs from the piece's other names, ignoring case. A refused save changes nothing, and says what to correct.
- What a seller is entering or correcting is kept on her device until she saves it or cancels.
- Removing a piece removes its themes and editions, but not its past reservations.

### Matching
- A match is counted as if its theme began at the starting note, and never runs on into another theme. Presses that go past the theme's end aren't compared, and aren't slips.
- From a theme's first note, one slip is always allowed. With 10 presses compared it's two, with 15 three, and so on. From a later note, one is allowed for each full seven, and the finder asks for ten presses until it has them.
- A piece's best match has the highest score, then fewer slips, the earlier theme and the earlier note. Between pieces, a tie goes to the one that was entered first, and never to a title, which can name a key. Customers aren't shown the score.

### The finder's screen
- A result draws the theme that matched, labeled as in “Opening, from note 5”, unless it's a piece's only theme and matched from its first note. Notes before the start look like those that weren't reached, and slips go by the theme's own note numbers. Listen plays from the starting note, and stops if a press moves the match.
- A result with no slip whose theme ran out says “First 7 presses match”, with its own number, and may be a long shot.
- Long shots depend only on the presses and the catalog, and with no presses there are none. A button shows them in place of the rest, with ranks that carry on. Another button goes back, and so does any press, or running out of long shots.
- Each list has six to a page. The address says the list and the page that are shown, and one that asks for what isn't there gets the nearest, and is corrected with no step for Back. “Find a tune” and the shop's name start a new search.
- The arrow keys and Backspace work from the header too. Lists of choices, menus and dialogs keep them for themselves, and so does the account menu's button.
- A customer's instrument and level are kept on the device, and not with the account.
- On a phone of 390 by 664, Up, Same, Down and the best title show together without scrolling, unless that title takes more than three lines. The buttons don't move as results change, and “I play” and “My level” come after the first result.
- At every width from 320 up, the header's parts are whole and clear of each other. A person's name is shortened to fit. Up to 928 pixels it's left out, and so are the icons of links along the top.

### Reserving and selling
- A reservation is for one copy, which counts as reserved at once. It takes the piece's title at that moment, even if the customer's screen was behind. Prices are in US dollars, and customers pay in the shop.
- A seller may mark a copy collected without first marking it ready. A reservation never expires, but fourteen days after it's set aside the counter marks it overdue.
- A customer who has reached a limit on reserving can still cancel. The limits are for each account, so ann+1@… and ann+2@… count as two.
- An edit that changes a reserved edition's instrument or level is refused whole, and the seller is told to hand over or put back the copies first. Its name, price and count may still change, and so may its piece. If an earlier release rewrote one, its reservations can still be ended as usual.
- The counter lists every open reservation, and the last 500 that ended. Its search finds a row by its customer, piece, edition, instrument and level, and by its status as the row words it, so an overdue copy isn't found by “Set aside”.
- Each choice of “Sell one over the counter” from a freshly opened menu is one sale, and so is a double click. Sales are sent in turn, and in an outage each is tried for 30 seconds. One that's refused or can't be sent isn't sent again, and is named with the reason at the top of every screen until it's dismissed.
- A sale “may not have been counted” if the server can't say what became of it, or if it was waiting when the seller reloaded, closed the tab or signed out. She's told in the same browser, when she's next signed in. Her other tabs say it too while a sale is on its way.

### Accounts
- Disable asks first, and says that the person's reservations will be put back. Changing a role doesn't ask.
- Invitations to be a seller or an admin end in the same step that disables or demotes an admin who has accepted, whoever sent them, and even if they've expired or are disabled. Demoting a disabled admin ends them, but disabling her again doesn't, and nor does a refused change. Invitations to be a customer stay.
- An invitation that has ended is gone for good, and its address can be invited again. Whoever ended them is told how many, and People names them, with their addresses and roles, until he dismisses that list or reloads.
- Upgrading ends no invitations and puts back no copies, even for an account that an earlier release disabled or demoted. The staff can do both by hand.
- After a password is set by a mailed link, “Sign in with it” signs out whoever is on that browser, and shows the sign-in form, which leads to the finder.
