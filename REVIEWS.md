# Reviews

## 2027-01-09, at 8cdcf5e

I ran the built server, and its page in Chromium.

### Bugs

**1. Once the trails are long enough, staff lose Overview, Folders and Waiting on for good.**

- *Input.* Import 20,000 folders such as `/projects/group-7/run-57`, each with a description of 60 characters, and 5,000 for each of four members. Then repeat this month: each member releases all of theirs, with no note, and staff import a scan that makes each 1 GB larger. It fails after the seventh scan, at 15 steps a trail. With descriptions of 200 characters and notes of 40, it's the fifth.
- *Two other ways there.* With no scans, import 70,000 such folders, each referred once with a note of 60 characters, released and recorded as deleted. Or one member who is asked about 5,000 folders can do it alone, in batches of 500: keep them and take that back five times, and then refer them, each time with a note of 500 emoji.
- *Right answer.* The totals and the tables. SPEC.md says that staff see them, and TICKET.md has 20,000 folders, a scan every month, and totals that "follow at once". Every call that led here was within the app's limits, and was accepted.
- *What it did.* The first page, Folders and Waiting on show only "Something went wrong.", even for a search that matches one folder. `overview/get`, `catalog/search`, `catalog/sheet`, `catalog/picks`, `waiting/people` and `suggestions/people` get 507, "this needs more than a request's memory limit of 268435456 bytes", and `waiting/remind` gets 413. The server was using 540 MB of 24 GB. There's no warning, and a restart doesn't help. Nothing is lost, and members can still answer, but staff can't undo it, since answered folders stay listed.

**2. A batch of 5,000 that its preview allows can be too large to save.** This one is minor.

- *Input.* List 5,000 folders for Ann, with paths of 100 characters and descriptions of 300. Each month she releases them in one batch, with a note of 500 characters, and a scan then changes their sizes. She confirms the eleventh batch.
- *Right answer.* They're released. NOTES.md allows 5,000 in a batch, and none had changed since the preview.
- *What it did.* It refused with 413, "a change can write at most 67108864 bytes (max_change_bytes), and can edit at most 200000000 bytes of index keys and unsaved keys". Nothing was saved. A batch of half of them works, but the message doesn't say so.

### For the owner to decide

Each of these is as NOTES.md says, or isn't ruled out, but could hurt someone.

- **A scan undoes a release even when nobody can give it again.** Cy releases `/p/d` and leaves, and Cy's account is disabled. A scan's preview says only that Cy will be asked again, and the folder then waits on someone who can't sign in. A size of 0 undoes it too, so a folder that staff have emptied but not yet recorded can't be recorded as deleted. This bears on the open question in NOTES.md, and so does bug 1.
- **One member of staff can delete a kept folder without anyone's help.** Di disabled its keeper, redirected it to her own private address under the keeper's name, released it from there and recorded its deletion. What stands in the way is the mail to the keeper, and the address on the trail.
- **A misspelled heading is ignored without a word.** Under `path,size,last-used`, a line with a new date is previewed as "Unchanged". So a folder that's in use again keeps its old date, and stays released if it was.
- **Any date is taken.** `9999-12-31` and `0000-01-01` each replace a folder's date, and the second is shown as "Jan 1, 1".
- **A line can update a folder that it isn't about.** `"/p/b ",5 GB`, for a folder whose name ends in a space, updates `/p/b`, whose own line is then skipped. The second line of a quoted cell with a line break does so too, if it reads like a path and a size. The preview shows each as an update.

### What else I tried, and found right

- The ticket's cases, or close variants: updates, unchanged and skipped lines, a stale preview, and 5,000 updates among 20,000 folders, which took under half a second each way in the browser.
- Some 80 odd sizes, dates, addresses and sheets, with byte-order marks, each separator but `|`, repeated headings and paths, and folders inside others. Files with CR LF, in UTF-16, of 15 MB, and changed and chosen again.
- A visitor and a member confirming staff's preview, a stranger opening a folder, a repeated confirmation before and after a kill, and 60 races of two imports and a release.
- A scan arriving under an open release, an open batch and an open correction, and double presses.
- A relay that defers or refuses some of 3,000 addresses. The rest each got one mail, and later mail wasn't held up.

I didn't try links between folders, data from an older build, a relay with TLS or the weekly reminders, and didn't run the gate.

## 2027-01-09, a second review, at a35eb38

I ran the built server and its page in Chromium, and looked where the review above didn't. The code is the same, so its bugs are still open.

### Bugs

**1. One member can lock a colleague or an admin out of every screen.** This is the limit of bug 1 above, but it reaches further than that review found: members can't always still answer.

- *Input.* List 5,000 folders for Ann, and `/bo/own` for Bo. In batches of 500, Ann keeps hers and takes that back five times, and then refers them to Bo, each time with a note of 500 emoji. Every call is accepted, and a script does it in under 30 seconds.
- *Right answer.* Bo can still open and answer `/bo/own`, which Ann has nothing to do with. NOTES.md says that members answer the questions that are put to their address.
- *What it did.* Questions, Your trails, Your account and the screen of `/bo/own` show Bo only "Something went wrong.". `folders/my_question_count`, `folders/my_questions` and `folders/my_trails` get 507, though `folders/one` works. When Ann refers them to Admin instead, Admin loses People, Import, List a folder, Questions and a folder's own screen, even after a restart, so can't reach People to disable her. Nobody can refuse a referral, or leave a trail. Mail still goes out.

**2. "Ready to delete" can show the path of a folder that someone is keeping.** The page shows two spaces in a path as one.

- *Input.* Import this sheet, whose first path has two spaces. Ann releases hers, and Bo keeps his.

      path,size,email
      /projects/old  runs,1 TB,ann@uni.example
      /projects/old runs,2 TB,bo@uni.example

- *Right answer.* The folder to delete is shown with both of its spaces. NOTES.md tells paths apart by their spelling, and staff delete from the disk by the path that they read.
- *What it did.* "Ready to delete", the folder's screen and "Has it been deleted?" all show `/projects/old runs`, which is Bo's. Folders has two rows with that path. Copying it gives one space too, so pasting it into "Paste paths" chooses Bo's 2 TB. The download and the mail have the right spelling.

**3. An eleventh question throws away an answer that's being typed.** This one is minor.

- *Input.* Ann has ten questions. On Questions she presses "Ask someone else" on a card, and types a name, an address and a note. Staff then list one more folder for her.
- *Right answer.* The dialog stays open with her typing, since its folder hasn't changed. It does when she has nine and a tenth arrives.
- *What it did.* The cards became the list, and the dialog vanished with no message. Nothing was saved, and what she had typed was gone.

### For the owner to decide

Each of these is as NOTES.md says, or isn't ruled out, but could hurt someone.

- **The mail to an overruled keeper can be lost without anyone being told.** The relay answered `552 5.2.2 mailbox full` for four seconds, and the mail was never sent again. `550 5.1.1` and `550 relay not permitted` did the same. No screen shows that, and the mailbox of someone who has left is likely to be full or closed. The review above counts on this mail to stop one member of staff from deleting a kept folder.
- **Some refusals look like a mail that's on its way.** With `554 5.7.1 Relay access denied` for an outside address, Waiting on says "None yet" in place of "Couldn't be sent", and Remind says that a mail "is still waiting to go out". A wrong password for the relay also leaves it at "None yet".
- **A question can go to someone who can't sign in.** A referral to a disabled account is accepted, and Waiting on doesn't mark that person. Only a disabled keeper is pointed out.
- **A late take-back is never followed up.** Ann kept her only folder, and took that back on day 10. It waited on her, and she had no mail in the next 18 days.

### What else I tried, and found right

- Data from the first finished build and from the one before this ticket, with a mail queued in each. Trails, totals and sessions carried over, the mail went, and a scan then updated them.
- A relay with STARTTLS and a login, with a wrong password that was then put right, and ten kinds of refusal. The weekly reminders, over 28 simulated days with the server down for three.
- Roles and invitations used beyond their rank, another address's code, a disabled member's session and reset link, and 30 races of two admins demoting or disabling each other.
- 24 odd addresses, from listing to joining, and six in the links from Waiting on. None got round rule 9.
- On the page: a session that ends and another person signing in, staff being demoted, two corrections at once, corrections that change nothing, going back through history under a dialog, a batch whose reply is lost, odd filters and page numbers, far time zones, and a preview of 400 long paths scrolled to its end.
- One member with 80,000 questions, whose list the server sent in 1.5 seconds. With 20,000, the page opened in about three.

I didn't try backups, the Docker files, a proxy or links between folders, and didn't run the gate.
