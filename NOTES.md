# Notes

## Rules that always hold

### Who may see and do what

- **A visitor** sees nothing about any folder. Anyone can create an account, with a code that's mailed to their address.
- **A member** sees only the folders whose trail they're on, with the whole trail and its notes. They answer the questions that are put to their address, even those from before they had an account.
- **Staff** are the help desk. They see every folder and the totals. They list folders, correct their details by hand or by an import, ask someone new, send reminders, and record that a released folder has been deleted. They answer only their own questions, like anyone else.
- **An admin** is staff, and also gives out roles.

### The survey

1. Only the person who is being asked can answer.
2. A referral to someone who is already on the trail orphans the folder. Any other referral passes the question to that colleague.
3. Silence never releases a folder. It's released only when the person being asked says that it can go.
4. Each folder's size is counted under exactly one status: waiting, claimed, released or orphaned.
5. No space is listed twice. A folder can't be listed if it's already there, is inside one that is, or contains one.
6. A trail is never rewritten. Each step is added at its end, in the name of whoever took it.
7. A claimed folder stays claimed until its keeper takes that back, or staff ask someone else while the keeper's account is disabled.
8. Only a released folder can be recorded as deleted, and its trail ends there.
9. Nobody on the help desk can name themselves as the person to ask, whether they list a folder, import it or redirect its question. For this rule alone, anything from a `+` up to the `@` is ignored, in both addresses. Staff can still be referred to or asked by a colleague, and can answer about a folder that they listed as their own before this rule.
10. A folder's path never changes, and once anyone has answered, the folder can't be taken off the list.
11. A folder is ready to delete only if the person being asked let it go with the details that it has now. A release whose details were corrected before this rule stands.

### Batches

12. A batch changes just the folders that its preview said, in the way that it said, or it changes nothing.
13. A batch does nothing to a folder that the same person couldn't do to that folder alone.
14. Neither a batch nor its preview tells anyone about a folder that they may not see. They get just what a folder that isn't listed would bring.

### Imports

15. An import does just what its preview said, or nothing.
16. Only staff can update folders, and an update never changes a path or a description.

### The screens

17. The length of the trails never stops anyone from seeing the totals, or from answering a question.
18. A path is shown just as it's spelled.
19. What someone is typing about one folder is never lost because of a change to another.

## Other rules

- The app never touches a disk. "Deleted" is the help desk's record of what they did, and a deleted folder still counts as released. It holds its path, so neither that nor any folder around it or inside it can be listed.
- Sizes need a unit. GB and TB count in thousands, while G, T, GiB and TiB count in 1,024s, as `du -h` does. Each is rounded up to a megabyte, and is shown in thousands, to three digits, though a correction shows every digit. A folder can have up to 100 PB, in any unit and with any number of decimal places.
- A path starts with a slash and has no "..". Paths are compared by their spelling, so the app can't tell that a link leads to a folder that's already listed.
- An import has up to 5,000 lines and 16 MB. A wrong line is skipped, and the rest are listed together. Each line is read by itself, and a cell never runs over a line's end. A line that can't be read, for any reason, is skipped with that reason, as when it ends inside a quoted cell or has over 200 cells. If the headings can't be read, the sheet is refused. If two columns have the same heading, the first is read.
- Above its lines, every preview of an import names each column that isn't read because its heading is unknown or repeated, by its number and its heading as typed. That's only a warning. A blank heading isn't named, and no spelling is guessed at, though capitals, spaces around a heading and a space for `_` make no difference.
- Two people are the same when their email addresses are, apart from capitals. Someone who has two addresses counts as two people, even ann@ and ann+x@, so a referral to their other one doesn't orphan the folder. Names aren't checked, so only the address on a trail says who answered.
- A question may go to any address, even outside the university. Whoever reads that mailbox can join, read the trail and release the folder.
- Someone who knows of nobody to ask names themselves, which orphans the folder. There's no fourth answer.
- If the person being asked never answers, the folder waits until the help desk asks someone else. Silence doesn't make it an orphan.
- Someone stays on a trail, and can read it, after the question has moved on.
- The help desk can ask someone new about a folder that's waiting, orphaned, or released but not yet deleted, and it's then waiting. That may be someone who is already on the trail, since the help desk's question isn't a referral.
- While a keeper's account is disabled, the folder's screen tells staff so, and they can ask anyone but that keeper or themselves. The new step tells everyone on the trail why. Disabling changes no status by itself, and enabling the account again undoes no step.
- Any of the staff may disable a keeper and then overrule them. The keeper is mailed, once for each batch or single redirect. The mail says who did it and who is now asked, counts their folders and names the 20 largest. It has no notes, and no reminders follow. It gives the member of staff's name but not their address, as a trail does, and goes at once, even if the keeper has just had another mail or been enabled again.
- If the relay refuses that mail for good, staff are told who couldn't be mailed, on the screen of each folder that it was about, in "Has it been deleted?" and in the preview of a batch of deletions, where those folders come first. Nobody else is told. The warning adds no step, blocks nothing and never goes away. A mail that's still waiting for the relay brings none, and one that was queued before the app had this warning marks only the 20 folders that it names.
- A correction that changes a released folder's size, description or last-used date puts the question back to whoever released it, even if that's who corrected it. They're mailed as for a new question, and it costs them no take-back. The form warns of this, and the trail shows who corrected it and when, with each changed value before and after. Any other folder that isn't deleted is corrected with no step, and a correction that changes nothing does nothing.
- An answer is refused if the folder's details or its trail have changed since the person saw them.
- Whoever is asked gets one mail for all their open questions, which names the 20 largest, and at most one every ten minutes. Two reminders follow, a week apart, while any is unanswered. A new question starts them over, but taking an answer back sends nothing. If the relay is down, one mail waits for it, however long that takes, and the ten minutes or the week count from when that leaves. Notes are never mailed.
- Staff can send someone a reminder by hand, unless that person's last mail left in the last 24 hours or is still waiting to. If the relay refused it, they can try again at once. A reminder by hand starts the two weekly ones over.
- Someone who has been invited can't create an account by themselves, even once the invitation has expired. They can't answer until they use it, or staff send it again or withdraw it.
- A list shows up to 20 of a trail's names: the first, how many are left out, and the last 19. Your trails searches only those. The search on Folders, the download and the folder's own screen have them all.
- As someone types a name, they're offered only people from trails that they may read.
- "Keep it" and "It can go" can be taken back by whoever said so, until the folder is deleted or the question is put again. They're then being asked. A referral can't, since the question is now someone else's.
- Someone can take back their answer about a folder five times. They can't take back their next one, and the folder's screen tells them that it stands.

### Updating by an import

- Import has a box, "Update folders that are already listed", which starts unticked. Ticking or unticking it takes the preview away. Without it, a line whose path is already listed is skipped.
- With it, a sheet needs only the columns path and size. A line whose path is already listed updates that folder's size, and its last-used date if the line has one, even an earlier one. Its email, name and description are ignored, even if they're wrong. It's skipped if its size or date is bad, or it has more cells than there are columns. Any other line is listed or skipped as without the box, so a new folder needs an email address.
- A line that would change neither value is unchanged. If a path is on several lines, the first that isn't skipped counts, even if it's unchanged, and the later ones are skipped. A folder that isn't in the sheet is left alone.
- An update is a correction. It adds no step and mails nobody, unless the folder is released, when whoever released it is asked again (rule 11), even if only the date has changed. A line that would change a deleted folder is skipped, with that reason (rules 8 and 11).
- The preview gives each update's old and new values, with every digit. It counts the lines to list, to update, unchanged and skipped, and gives the updated folders' total size before and after. Skipped lines come first, and then the updates that undo a release. If there's nothing to list or update, there's nothing to confirm.
- One confirmation saves it all. Nothing is saved, and staff are told to check the sheet again, if the details or the trail of a folder to be updated have changed since the preview, or if other lines would now be listed or updated. An answer about a folder whose line is unchanged doesn't stop it.

### Acting on many folders

- On Questions, Your trails and Folders, people tick folders, or choose all that the search and filters match, on every page. The choice survives paging and searching, shows its count and size, and never gains a folder by itself.
- Each screen has its own choice, which lasts until its batch is saved, it's cleared or the page is reloaded. A folder that leaves someone's questions leaves that choice too. On Folders, the choice's size takes in a correction only once that folder is on the screen, though a preview always does.
- Questions has a search of paths and descriptions. Someone with up to ten questions gets cards. More become a compact list, with each one's details, who passed it on and their note. That goes by all their questions, and not by how many the search finds. While a card's dialog is open, the cards stay, and the list comes once it closes.
- Folders has a filter for claimed folders whose keeper's account is disabled.
- On Folders, staff can also choose by pasting paths, one to a line, which are read as in an import and added to the choice. One that isn't listed is reported, and chooses nothing inside or around it.
- A batch applies one action, with one optional note, to up to 5,000 chosen folders, and a larger one is refused. A folder chosen twice counts once. Questions offers the three answers, Your trails offers taking an answer back, and Folders offers asking someone new and recording a deletion.
- The preview comes first, and saves nothing. It groups the folders by outcome, with each group's count and size and every path and size. It warns of those that a referral would orphan, and has the same warnings as for releasing one folder or recording its deletion. A folder for which the action isn't allowed is left out, with its reason. If all are, there's nothing to confirm.
- Confirming gives each folder that wasn't left out one ordinary step, with the note. If any of those has changed since the preview, or is no longer allowed, nothing is saved, and a new preview marks which, with the choice, the note and the named person kept. A folder that was left out stays untouched, even if it has since become allowed. Confirming twice takes effect once.
- A new preview judges the whole choice again. So it has a folder that was left out before and is now allowed, marked as changed. It can't be confirmed in its first second, so a double press doesn't confirm it unread.
