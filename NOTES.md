# Notes

## Open questions
There are none.

## Rules that always hold
### Who may do what
- A **visitor** can search by tune, browse the catalog, and see and hear each theme.
- A **customer** is anyone who has joined. They can also reserve a copy, and see and cancel their own reservations.
- A **seller** can also change pieces, themes, editions and stock, see every reservation, and mark one ready, collected or put back.
- An **admin** is a seller who also gives out roles.
- Once an admin who has accepted is disabled or demoted, no earlier invitation can make anyone a seller or an admin, unless an admin promotes its invitee afterward. That's a new decision, so the old link then gives the new role.

### Finding a tune
- The key of a theme never affects any rank, even if each theme is moved to a different key.
- One wrong, missing or extra press never drops the right piece from the results, from any theme's first note, or from any later note where ten presses are compared. It may be among the long shots, so those can always be reached.
- Adding a theme never drops its piece from a search or lowers its score.
- A piece is never listed below one with a lower score. An exact match from a first note comes before all the rest.
- A result says “Exact match” only if every press was compared, and none slipped.
- Each piece that's close enough is listed once, on one page of the results or of their long shots, and no other piece is on any.
- The best result is never a long shot, so a search that finds anything shows at least one card.
- The number in “3 pieces could be it” is the number of cards on that heading's pages. Their ranks run from 1 with no gap, and none is a long shot.
- A suggested edition is never too hard for me, for another instrument, or out of stock.

### Stock and reservations
- Two customers can never both reserve the last copy of an edition. The shop never promises more copies than it has.
- Every sale that a seller enters is counted exactly once, or she's told that it wasn't. If the page can't find out, she's told to check.
- A copy that's reserved for me can't be sold to someone else, counted away or removed from the catalog.
- An edition's instrument and level never change while a copy of it is reserved.
- Editions and reservations belong to the whole piece, and changing its themes never touches them.
- Nobody reserves in my name, and no other customer can see or change my reservations.
- Only a seller changes the catalog, or marks a copy ready, collected or put back.
- A reservation that has ended stays ended, so no copy is collected twice.
- I reserve at the price that I saw, which is the edition's at that moment, and it doesn't change.
- Collecting a copy takes it out of the stock. Canceling or putting it back frees it for others, and leaves the stock as it was.
- Disabling an account puts back all of its open reservations in the same step, whether they're to fetch or set aside, and nobody else's. Enabling it doesn't restore them. If disabling is refused, nothing is put back.
- One account can't flood the shop's records. It adds at most 25 reservations in a day, besides those that a seller deals with.

## Other rules that a user would notice
- A piece's first theme is its opening, named “Opening”, which is corrected with the piece and can't be renamed or removed. A seller can add up to five more, and rename, correct or remove those. They stay in the order entered.
- A theme has 8 to 40 notes, and a search has up to 60 presses.
- A theme's name is trimmed, and then has 1 to 40 characters. It differs from the piece's other names, ignoring case. A refused save changes nothing, and says what to correct.
- A match may start at any note of any theme, and never runs on into another theme. Its starting note has no press, and it's counted as if the theme began there.
- Presses that go on past the notes that the seller entered don't count as slips.
- From a theme's first note, one slip is always allowed. With 10 presses to compare it's two, with 15 three, and so on.
- From a later note, at least ten presses must be compared, and one slip is allowed for each full seven. The finder says so until there are ten presses. A missed press doesn't count toward those.
- A match's score is the number of presses compared, less four for each slip, and less three if it starts at a later note. The number compared is the smaller of the number of presses and the number of notes after the starting one. Customers aren't shown the score.
- A piece is listed by the best of its allowed matches: the highest score, then fewer slips, then the earlier theme, then the earlier note.
- A result draws the theme that matched, with its name and any later start, as in “Opening, from note 5”. A piece with only an opening, matched from its first note, has no label. Notes before the start look like those that weren't reached, slips go by the theme's own note numbers, and Listen plays from the starting note. It stops if another press moves the match.
- A result with no slip whose theme ran out says “First 7 presses match”, with its own number.
- Of two pieces with the same score, the one with fewer slips comes first, and then the one that was entered first. Titles don't break ties, since a title can name a key.
- A result is a long shot if its score is more than four below the best of the whole search. That's worked out afresh from the presses and the catalog alone, and with no presses there are none. A result with no slip may be one, if its theme ran out.
- If there are long shots, a button under the results shows them in place of the rest, with a heading such as “2 long shots”, and another goes back. They keep their ranks, which carry on from the others. Any press goes back to the likely pieces, and so does running out of long shots.
- Each list has six to a page, and an address that asks for a page past its last gives its last.
- The address says the list and the page that are shown. If it asks for one that isn't there, it's corrected with no step for Back, so the finder doesn't jump to that one when it comes back.
- On a phone of 390 by 664, Up, Same, Down and the best result's title show together without scrolling, unless that title takes more than three lines. The buttons don't move as results change. To make room, “I play” and “My level” come after the first result there.
- At every width from 320 up, the shop's name, the links and the account menu are whole and clear of each other. A person's name is shortened to fit. Up to 928 pixels it's left out, and so are the icons of links along the top.
- On the finder, the arrow keys and Backspace work from the header too. Lists of choices, menus and dialogs keep them for themselves, and so does the account menu's button.
- Clicking “Find a tune” or the shop's name starts a new search.
- Easier editions count as a customer's level. The hardest one that's in stock is suggested.
- Of two editions that suit a customer equally, the cheaper is suggested.
- Choosing only an instrument, or only a level, narrows the editions by that alone. A piece's screen lists the rest under “Other editions”.
- Nothing is suggested until a customer has chosen both an instrument and a level, or while they have an edition of that piece reserved. Those choices are kept on the device, and not with the account.
- A copy counts as reserved as soon as it's asked for. A seller may mark it collected without first marking it ready.
- A reservation is made under the piece's title at that moment, even if the customer's screen was behind.
- A reservation never expires by itself. Fourteen days after it's set aside the counter marks it overdue, and the seller decides.
- Each choice of “Sell one over the counter” from a freshly opened menu is one sale, and so is a double click. Sales are sent in turn, and in an outage each is tried for 30 seconds.
- A sale that's refused or can't be sent is named at the top of every screen, with the reason, until the seller dismisses it. It isn't sent again.
- A sale “may not have been counted” if the server can't say what became of it, or if it was waiting when the seller reloaded, closed the tab or signed out. She's told that in the same browser, when she's next signed in. Her other tabs say it too while a sale is on its way.
- Prices are in US dollars, and customers pay in the shop.
- An edit that changes a reserved edition's instrument or level is refused whole, and the seller is told to hand over or put back the copies first. Its name, price and count may still change, as may its piece's title, composer and themes.
- A reservation whose edition was rewritten under an earlier release stays open, and can be ended as usual.
- Disabling or demoting an admin who has accepted ends every unaccepted invitation to be a seller or an admin, in the same step, whoever sent it. That includes one that has expired or is disabled. People no longer lists them, their addresses can be invited again, and enabling her doesn't restore them.
- Invitations to be a customer stay, and so do accounts that were already accepted.
- No invitation ends for a refused change, or for a change to a seller, a customer or an admin who hasn't accepted. Demoting a disabled admin ends them, but disabling her a second time doesn't.
- Upgrading ends no invitations, even if an earlier release disabled or demoted an admin. They can be deleted under People.
- Whoever made the change is told how many invitations ended. People names them, with their addresses and roles, until he dismisses that list or reloads the page.
- Changing a role doesn't ask first. Disable does, and says that the person's reservations will be put back. An account that an earlier release disabled keeps its copies until a seller acts.
- The “Hand over” dialog names the customer, piece, edition and price, and not the instrument or level.
- The counter lists every open reservation, and the last 500 that ended.
- Under both Open and Past, the counter's search finds a row by its customer, piece, edition, instrument and level, and by its status in the words that the row shows. So an overdue copy is found by “Overdue”, and not by “Set aside”.
- After a password is set by a mailed link, “Sign in with it” signs out whoever is on that browser, and shows the sign-in form. Signing in there leads to the finder.
- Anyone may join, and the limits are for each account, so ann+1@… and ann+2@… count as two.
- A customer may have five open reservations, each for one copy of a different edition.
- A customer who has canceled 20 reservations in the last 24 hours can't make another, but can still cancel. Copies that were collected or put back don't count.
- A piece or a theme that a seller is entering or correcting is kept on her device until she saves it or cancels.
- Removing a piece removes its themes and editions. Past reservations keep the title, edition and price that they were made with.
