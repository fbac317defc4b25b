# Reviews

## 2027-01-08, at 28f4053

I read the code, and drove the built page in Chromium. I tried about 150 passages, using, taking back and repeating "All the ratings were whole numbers", paging and filtering, impossible sample sizes, reloads, edits, and repeated or reordered sentences. Below, "confirm all" means pressing that button.

I found no fault in the arithmetic. 900 honest t, F and chi-square tests, with p-values from mpmath, all passed. 350 tests with extreme numbers opened without a panic, under assorted methods. Passages of up to 240 KB took 3 seconds at most. The bugs are in reading the text, and in keeping answers through an edit.

### Bugs, worst first

**1. An average is checked with another group's sample size, though its own is printed with it.**

- Input: "Cats (M = 3.48, SD = 1.10; n = 21) and dogs (M = 4.15, SD = 1.20; n = 20) differed." Confirm all.
- Right: both are Consistent, as 73 ÷ 21 and 83 ÷ 20. The ticket says that each goes by its own sample size.
- Seen: 4.15 is Flagged, and the authors are asked about "21 people". The note to check the group is only in the working, which was never opened.
- It also passes an impossible average. In "Cats (M = 3.45, SD = 1.10; n = 20) and dogs (M = 4.15, SD = 1.20; n = 21) differed." no total of 21 ratings gives 4.15, but it's Consistent, "with 20 ratings".
- The sound 4.15 is flagged with 21 in these too:
  - "Cats (M = 3.48, SD = 1.10, 95% CI [3.0, 4.0], n = 21) and dogs (M = 4.15, SD = 1.20, 95% CI [3.6, 4.7], n = 20) differed."
  - "Liking differed for cats, M = 3.48, SD = 1.10, n = 21, and dogs, M = 4.15, SD = 1.20, n = 20."
  - "The mean was 3.48 for women (n = 21) and 4.15 for men (n = 20)."
  - The three lines "Cats: M = 3.48, SD = 1.10, n = 21", "Dogs: M = 4.15, SD = 1.20, n = 20" and "Fish: M = 2.32, SD = 1.00, n = 25". There the sound 2.32 is flagged as well, with 20.

**2. Percentages, and numbers that aren't averages, are confirmed, flagged and queried.**

- Input: "Accuracy was 45.51 ± 3.20% (n = 20)." or "The mean was 45.51 percent (n = 20)."
- Right: an Unchecked percentage, with no button offered, as for "The mean was 45.51% (n = 20)." The ticket says that percentages are left as they are.
- Seen: "Confirms 1 average". It's then Flagged, with a query that begins "If this is the average of 1 whole-number rating from each of 20 people".
- The same happens to these, none of which is an average of ratings:
  - "The standard error of the mean was 0.21 (n = 20)." The query misquotes it, as "mean was 0.21".
  - "Items were averaged and reliability was .87 (N = 20)."
  - "The median was 3.47 (SD = 1.20, n = 20)."
  - The mean square in "We tested 20 participants. Groups differed, F(1, 18) = 4.50, MS = 12.47, p = .048."

**3. An edit to another sentence silently drops answers, or gives them to the wrong result.** README.md says that an answer outlasts "edits elsewhere", and the ticket says so of a typo. So in each case the answers should stay as they were.

- Input: "Cats were liked (M = 3.47, n = 20). “Dogs” came frist." Confirm all, and give 3.47 three ratings per person, so that it's Consistent. Change "frist" to "first". Seen: it's To confirm, and the 3 is lost, so confirming all again flags it. The confirmation is also lost if the next sentence is "12 poeple left early.", and that's mended.
- Input: "Recall rose, t(28) = 2.20, p = .108." Answer Bonferroni with m = 3, so that it's Consistent. Add a paragraph that repeats the sentence, as a summary might. Seen: the original is Flagged and queried, and removing the copy doesn't bring the answer back. An average loses its Yes in the same way.
- Input: the paragraphs "Study 1", "Liking was high (M = 3.47).", "Study 2" and "Liking was high (M = 3.47)." Confirm all, and type sample sizes of 19 and 20. Move Study 2 above Study 1. Seen: the sizes have changed studies, so Study 2's impossible average is Consistent, and Study 1's sound one is Flagged.

**4. A sound F is flagged though its sentence gives its ε.**

- Input: "It differed, F(2, 58) = 3.50, p = .055, εGG = .70." The corrected p-value is .05497.
- Right: Unchecked, as it is with "ε = .70". README.md says that a mismatch is left unchecked if its sentence gives the ε of a correction.
- Seen: Flagged, with "ε_GG", "ϵ" and "𝜀" too. Yet choosing Sphericity fills in the .70 of "εGG".

**5. A correction misses its own sentence, or excuses the next one.** README.md says that it covers just its own.

- Input: "By Tukey’s test, U.S. Americans differed, t(28) = 2.20, p = .09." Right: Unchecked, as it is without "U.S.". Seen: Flagged, with a query about "The sentence beginning “Americans differed…”".
- Input: "Bonferroni correction was used. “Recall” rose, t(28) = 2.20, p = .90." Right: Flagged, as it is without the quotation marks. Seen: Unchecked, "May be adjusted". So too if the second sentence begins with "12 items", "fMRI", a bracket or the test itself.

**6. Degrees of freedom with a space for thousands are cut short.**

- Input: "It rose, t = 2.20, df = 1 200, p = .028.", with a plain or a narrow space.
- Right: Consistent, since p is .0280, or else Unchecked, as "t(1 200) = 2.20" is.
- Seen: Flagged, with a query that gives .271 to .272, the p-value for one degree of freedom.

### For the owner to decide

These may be deliberate, or are gaps that README.md names, but each could hurt a user.

- **Should confirming all use a guessed sample size that you haven't seen?** After "We analysed 40 participants, after excluding 3 participants.", the sound average in "Liking was high (M = 3.45, SD = 1.10)." is flagged with 3. In "Women (n = 21) and men (n = 20) had means of 3.48 and 4.15, respectively." the sound 3.48 is flagged with 20. The table doesn't show the size until it's been used.
- **Should it cover averages that plainly aren't of ratings?** It flags "Mean RT was 512.34 ms (n = 20)."
- **Should the page say when an edit drops answers?** Checking other text by mistake, and then the original again, loses them all, though "New passage" asks first. Mending "40 particpants" in an earlier sentence drops the sample size that you typed for a later average.
- **Does ticking "Ask the authors" and clearing it again leave a result out for good?** Do that for the unchecked "After Bonferroni correction, t(28) = 2.20, p = .5.", and then answer Not adjusted. It's Flagged, with no query.
- **Should any "one-sided" count as a mention of one-tailed tests?** After "The message was one-sided.", the halved "t(28) = 2.20, p = .018" is Consistent.
- **Should a signed-rank T be recognized without Wilcoxon's name?** "The signed-rank test gave T(20) = 52, p = .048." is flagged as a t test.
- **Should more be listed as unchecked?** "Means ranged from 3.47 to 4.12 (n = 20)." and "t₉ = 2.3" give no result at all.
- **Should a scale's ends count?** "Liking on the 1–7 scale was high (M = 8.50, n = 20)." is Consistent.

Two more named gaps behave as README.md says. With Greenhouse–Geisser named, "F(2, 57) = 3.16, p = .068" passes. Confirming 20,000 averages in one sentence warns that it couldn't be saved, and a reload then loses it.
