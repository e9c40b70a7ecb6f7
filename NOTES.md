# Notes

## Rules that always hold

### Who may see and do what

- **A visitor** sees nothing about any folder. Anyone can create an account, with a code that's mailed to their address.
- **A member** sees only the folders whose trail they're on, with the whole trail and its notes, even after the question has moved on. They answer the questions that are put to their address, even those from before they had an account.
- **Staff** are the help desk, and see every folder and the totals. Only they list, correct or remove folders, ask someone new, send reminders and record deletions. They answer only their own questions, like anyone else.
- **An admin** is staff, and also gives out roles.

### The survey

1. Only the person who is being asked can answer.
2. A referral to someone who is already on the trail orphans the folder. Any other referral passes the question to that colleague.
3. Silence never releases or orphans a folder. It's released only when the person being asked says that it can go.
4. Each folder's size is counted under exactly one status: waiting, claimed, released or orphaned.
5. No space is listed twice. A folder can't be listed if it's already there, is inside one that is, or contains one, even if that one is deleted.
6. A trail is never rewritten. Each step is added at its end, in the name of whoever took it.
7. A claimed folder stays claimed until its keeper takes that back, or staff ask someone else while the keeper's account is disabled.
8. Only a released folder can be recorded as deleted. Its trail ends there, its details can't change, and it still counts as released.
9. Nobody on the help desk can name themselves as the person to ask, whether they list a folder, import it or redirect its question. For this rule alone, anything from a `+` up to the `@` is ignored, in both addresses.
10. A folder's path never changes, and once anyone has answered, the folder can't be taken off the list.
11. A folder is ready to delete only if the person being asked let it go with the details that it has now, unless it was corrected before the app had this rule. So a correction, typed or imported, that changes a released folder's size, description or last-used date puts the question back to whoever released it, even if that's who corrected it. It's a step on the trail, with each changed value before and after, and staff are warned of it first. No other correction adds a step or mails anyone.

### Batches and imports

12. A batch or an import does just what its preview said, or nothing.
13. A batch does nothing to a folder that the same person couldn't do to that folder alone.
14. Neither a batch nor its preview tells anyone about a folder that they may not see. They get just what a folder that isn't listed would bring.
15. An import never changes a listed folder's description.

### The screens

16. The length of the trails never stops anyone from seeing the totals, or from answering a question.
17. A path is shown, copied and downloaded just as it's spelled.
18. What someone is typing about one folder is never lost because of a change to another.

## Other rules

### Paths, sizes and dates

- A path starts with a slash and has no "..". Paths are compared by their spelling, so the app can't tell that a link leads to a folder that's already listed.
- A path's spaces are shaded. Characters that merely look alike aren't told apart, such as a Latin and a Cyrillic "a", or ones that are invisible. Chromium copies a no-break space as an ordinary one, so such a path has to be taken from the download.
- A size needs a unit, and can be up to 100 PB, with any number of decimal places. GB and TB count in thousands, while G, T, GiB and TiB count in 1,024s, as `du -h` does. Each is rounded up to a megabyte, and is shown in thousands, to three digits, though a correction or an update shows every digit.
- Any last-used date is taken, even 9999-12-31.

### People and answers

- Two people are the same when their email addresses are, apart from capitals. Someone who has two addresses counts as two people, even ann@ and ann+x@, so a referral to their other one doesn't orphan the folder. Names aren't checked, so only the address on a trail says who answered.
- A question may go to any address, even outside the university. Whoever reads that mailbox can join, read the trail and release the folder.
- A person whose account is disabled can be asked, though they can't sign in, and Waiting on doesn't mark them.
- Someone who has been invited can't create an account by themselves, even once the invitation has expired. They can't answer until they use it, or staff send it again or withdraw it.
- Someone who knows of nobody to ask names themselves, which orphans the folder.
- An answer is refused if the folder's details or its trail have changed since the person saw them.
- Whoever said "Keep it" or "It can go" can take that back, until the folder is deleted or the question is put again, and is then being asked. They can do so five times for each folder, and its screen then tells them that their next answer stands. A correction costs them no take-back. A referral can't be taken back.
- The help desk can ask someone new about a folder that's waiting, orphaned, or released but not yet deleted, and it's then waiting. That may be someone who is already on the trail, since the help desk's question isn't a referral.
- A list shows up to 20 of a trail's names: the first, how many are left out, and the last 19. Your trails searches only those. The search on Folders, the download and the folder's own screen have them all.

### Questions by mail

- Whoever is asked gets one mail for all their open questions, which names the 20 largest, and at most one every ten minutes. Two reminders follow, a week apart, while any is unanswered. If the relay is down, one mail waits for it, however long that takes, and the ten minutes or the week count from when that leaves. Notes are never mailed.
- A new question starts the reminders over, as does one that a correction puts back, or a reminder by hand. A take-back doesn't, and sends nothing, so one that comes after the reminders have stopped brings no mail.
- Staff can send someone a reminder by hand, unless that person's last mail left in the last 24 hours or is still waiting to. If the relay refused it, they can try again at once.

### Keepers who have left

- Any of the staff may disable a keeper. The folder's screen then tells staff so, a filter on Folders finds it, and they can ask anyone but that keeper or themselves. The new step tells everyone on the trail why. Disabling changes no status by itself, and enabling the account again undoes no step.
- An overruled keeper is mailed, once for each batch or single redirect. The mail says who did it, by name alone, and who is now asked. It counts their folders and names the 20 largest, and no reminders follow. It goes at once, even if the keeper has just had another mail or been enabled again.
- If the relay refuses that mail for good, staff are told who couldn't be mailed, on the screen of each folder that it was about, in "Has it been deleted?" and in the preview of a batch of deletions, where those folders come first. Nobody else is told. The warning adds no step, blocks nothing and never goes away. A mail that's still waiting for the relay brings none, and one that was queued before the app had this warning marks only the 20 folders that it names.

### Reading a sheet

- An import has up to 5,000 lines and 16 MB. If its headings can't be read, it's refused.
- Each line is read by itself, so a cell can't have a line break. A line that's wrong or can't be read is skipped with its reason, as when it ends inside a quoted cell, or has over 200 cells or more than there are columns. If a path is on several lines, the first that isn't skipped counts, even if it changes nothing, and the later ones are skipped.
- A space at the end of a path is dropped, and the second line of a quoted cell is read as a line, so either can update another folder.
- In a heading, capitals, the spaces around it and a space for `_` make no difference, but no spelling is guessed at. If two columns have the same heading, the first is read. Above its lines, the preview warns of each column that isn't read, by its number and its heading as typed, unless that's blank.

### Updating by an import

- "Update folders that are already listed" starts unticked, and ticking or unticking it takes the preview away.
- With it, a line whose path is listed corrects that folder's size, and its last-used date if the line has one, even an earlier one. Its email, name and description are ignored, even if they're wrong. A line that would change neither value is unchanged, and one that would change a deleted folder is skipped. A folder that isn't in the sheet is left alone.
- The preview gives each update's old and new values. It counts the lines to list, to update, unchanged and skipped, and gives the updated folders' total size before and after. Skipped lines come first, and then the updates that undo a release. If there's nothing to list or update, there's nothing to confirm.
- Staff are told to check the sheet again if the details or the trail of a folder to be updated have changed since the preview, or if other lines would now be listed or updated. An answer about a folder whose line is unchanged doesn't stop the import.

### Acting on many folders

- On Questions, Your trails and Folders, people tick folders, or choose all that the search and filters match, on every page. The choice survives paging and searching, shows its count and size, and never gains a folder by itself. By keyboard, Space ticks a folder, and Enter then goes to the bar of actions.
- Each screen has its own choice, which lasts until its batch is saved, it's cleared or the page is reloaded. A folder that leaves someone's questions leaves that choice too. On Folders, the choice's size takes in a correction only once that folder is on the screen, though a preview always does.
- Questions has a search of paths and descriptions. Someone with up to ten questions gets cards. More become a compact list, with each one's details, who passed it on and their note. That goes by all their questions, and not by how many the search finds. While a card's dialog is open, the cards stay, and the list comes once it closes.
- On Folders, staff can also choose by pasting paths, one to a line, which are read as in an import and added to the choice. One that isn't listed is reported, and chooses nothing inside or around it.
- A batch has one action, and one optional note that goes on each folder's step. Questions offers the three answers, Your trails offers taking an answer back, and Folders offers asking someone new and recording a deletion.
- The preview groups the folders by outcome, with each group's count and size and every path and size. It warns of those that a referral would orphan, and has the same warnings as for releasing one folder or recording its deletion. A folder for which the action isn't allowed is left out, with its reason, and stays untouched even if it becomes allowed. If all are left out, there's nothing to confirm.
- Confirming twice takes effect once. If a folder to be acted on has changed since the preview, or is no longer allowed, a new preview judges the whole choice again, and keeps the note and the named person. It marks each folder that has changed, including one that was left out and is now allowed. It can't be confirmed in its first second, so a double press doesn't confirm it unread.
