# Reviews

## 2027-01-08, at 28f4053

I read the code, and drove the built page in Chromium. I tried about 150 passages, using, taking back and repeating "All the ratings were whole numbers", paging and filtering, impossible sample sizes, reloads, edits, and repeated or reordered sentences. Below, "confirm all" means pressing that button.

I found no fault in the arithmetic. 900 honest t, F and chi-square tests, with p-values from mpmath, all passed. 350 tests with extreme numbers opened without a panic, under assorted methods. Passages of up to 240 KB took 3 seconds at most. The bugs are in reading the text, and in keeping answers through an edit.

### Bugs, worst first

**1. An average is checked with another group's sample size, though its own is printed with it.**

- Input: "Cats (M = 3.48, SD = 1.10; n = 21) and dogs (M = 4.15, SD = 1.20; n = 20) differed." Confirm all.
- Right: both are Consistent, as 73 ÷ 21 and 83 ÷ 20. The ticket says that each goes by its own sample size.
- Seen: 4.15 is Flagged, and the authors are asked about "21 people". The note to check the group is only in the working, which was never opened.
- It also passes an impossible average. In "Cats (M = 3.45, SD = 1.10; n = 20) and dogs (M = 4.15, SD = 1.20; n = 21) differed." no total of 21 ratings gives 4.15, but it's Consistent, "with 20 ratings".
- The sound 4.15 is flagged with 21 in these too:
  - "Cats (M = 3.48, SD = 1.10, 95% CI [3.0, 4.0], n = 21) and dogs (M = 4.15, SD = 1.20, 95% CI [3.6, 4.7], n = 20) differed."
  - "Liking differed for cats, M = 3.48, SD = 1.10, n = 21, and dogs, M = 4.15, SD = 1.20, n = 20."
  - "The mean was 3.48 for women (n = 21) and 4.15 for men (n = 20)."
  - The three lines "Cats: M = 3.48, SD = 1.10, n = 21", "Dogs: M = 4.15, SD = 1.20, n = 20" and "Fish: M = 2.32, SD = 1.00, n = 25". There the sound 2.32 is flagged as well, with 20.

**2. Percentages, and numbers that aren't averages, are confirmed, flagged and queried.**

- Input: "Accuracy was 45.51 ± 3.20% (n = 20)." or "The mean was 45.51 percent (n = 20)."
- Right: an Unchecked percentage, with no button offered, as for "The mean was 45.51% (n = 20)." The ticket says that percentages are left as they are.
- Seen: "Confirms 1 average". It's then Flagged, with a query that begins "If this is the average of 1 whole-number rating from each of 20 people".
- The same happens to these, none of which is an average of ratings:
  - "The standard error of the mean was 0.21 (n = 20)." The query misquotes it, as "mean was 0.21".
  - "Items were averaged and reliability was .87 (N = 20)."
  - "The median was 3.47 (SD = 1.20, n = 20)."
  - The mean square in "We tested 20 participants. Groups differed, F(1, 18) = 4.50, MS = 12.47, p = .048."

**3. An edit to another sentence silently drops answers, or gives them to the wrong result.** README.md says that an answer outlasts "edits elsewhere", and the ticket says so of a typo. So in each case the answers should stay as they were.

- Input: "Cats were liked (M = 3.47, n = 20). “Dogs” came frist." Confirm all, and give 3.47 three ratings per person, so that it's Consistent. Change "frist" to "first". Seen: it's To confirm, and the 3 is lost, so confirming all again flags it. The confirmation is also lost if the next sentence is "12 poeple left early.", and that's mended.
- Input: "Recall rose, t(28) = 2.20, p = .108." Answer Bonferroni with m = 3, so that it's Consistent. Add a paragraph that repeats the sentence, as a summary might. Seen: the original is Flagged and queried, and removing the copy doesn't bring the answer back. An average loses its Yes in the same way.
- Input: the paragraphs "Study 1", "Liking was high (M = 3.47).", "Study 2" and "Liking was high (M = 3.47)." Confirm all, and type sample sizes of 19 and 20. Move Study 2 above Study 1. Seen: the sizes have changed studies, so Study 2's impossible average is Consistent, and Study 1's sound one is Flagged.

**4. A sound F is flagged though its sentence gives its ε.**

- Input: "It differed, F(2, 58) = 3.50, p = .055, εGG = .70." The corrected p-value is .05497.
- Right: Unchecked, as it is with "ε = .70". README.md says that a mismatch is left unchecked if its sentence gives the ε of a correction.
- Seen: Flagged, with "ε_GG", "ϵ" and "𝜀" too. Yet choosing Sphericity fills in the .70 of "εGG".

**5. A correction misses its own sentence, or excuses the next one.** README.md says that it covers just its own.

- Input: "By Tukey’s test, U.S. Americans differed, t(28) = 2.20, p = .09." Right: Unchecked, as it is without "U.S.". Seen: Flagged, with a query about "The sentence beginning “Americans differed…”".
- Input: "Bonferroni correction was used. “Recall” rose, t(28) = 2.20, p = .90." Right: Flagged, as it is without the quotation marks. Seen: Unchecked, "May be adjusted". So too if the second sentence begins with "12 items", "fMRI", a bracket or the test itself.

**6. Degrees of freedom with a space for thousands are cut short.**

- Input: "It rose, t = 2.20, df = 1 200, p = .028.", with a plain or a narrow space.
- Right: Consistent, since p is .0280, or else Unchecked, as "t(1 200) = 2.20" is.
- Seen: Flagged, with a query that gives .271 to .272, the p-value for one degree of freedom.

### For the owner to decide

These may be deliberate, or are gaps that README.md names, but each could hurt a user.

- **Should confirming all use a guessed sample size that you haven't seen?** After "We analysed 40 participants, after excluding 3 participants.", the sound average in "Liking was high (M = 3.45, SD = 1.10)." is flagged with 3. In "Women (n = 21) and men (n = 20) had means of 3.48 and 4.15, respectively." the sound 3.48 is flagged with 20. The table doesn't show the size until it's been used.
- **Should it cover averages that plainly aren't of ratings?** It flags "Mean RT was 512.34 ms (n = 20)."
- **Should the page say when an edit drops answers?** Checking other text by mistake, and then the original again, loses them all, though "New passage" asks first. Mending "40 particpants" in an earlier sentence drops the sample size that you typed for a later average.
- **Does ticking "Ask the authors" and clearing it again leave a result out for good?** Do that for the unchecked "After Bonferroni correction, t(28) = 2.20, p = .5.", and then answer Not adjusted. It's Flagged, with no query.
- **Should any "one-sided" count as a mention of one-tailed tests?** After "The message was one-sided.", the halved "t(28) = 2.20, p = .018" is Consistent.
- **Should a signed-rank T be recognized without Wilcoxon's name?** "The signed-rank test gave T(20) = 52, p = .048." is flagged as a t test.
- **Should more be listed as unchecked?** "Means ranged from 3.47 to 4.12 (n = 20)." and "t₉ = 2.3" give no result at all.
- **Should a scale's ends count?** "Liking on the 1–7 scale was high (M = 8.50, n = 20)." is Consistent.

Two more named gaps behave as README.md says. With Greenhouse–Geisser named, "F(2, 57) = 3.16, p = .068" passes. Confirming 20,000 averages in one sentence warns that it couldn't be saved, and a reload then loses it.

## 2027-01-08, at c249124

A second review of the same code, which looks where the first didn't. I drove the built page in Chromium, with about 300 passages. They tried labels for tails, what comes between a statistic and its p-value, text from Word and PDFs, and the words of the working and the queries. The first review's bugs aren't repeated here.

These showed no fault:

- **Catching wrong results.** I gave 500 tests an answer in their working: Not adjusted, Bonferroni, Šidák, Holm's group or Sphericity, with one tail or two for a t. Their p-values were within about .002 of an end of mpmath's range. After a reload, just the 258 wrong ones were flagged. Of 600 averages, with ties and negative ones, just the 365 impossible ones were.
- **The controls.** I tried sharing a method, double clicks, the keys, paging under a filter, reloading in the editor, copying and downloading the queries, emoji and markup in the text, and a phone's screen.

### Bugs, worst first

**1. A wrong test passes against its own label for tails, if an effect size or a bracket comes between.**

- Input: "Some tests were one-tailed. Recall rose, t(28) = 2.20, p = .018, d = 0.40, two-tailed."
- Right: Flagged, as it is without "d = 0.40,". The two-tailed p-value is .036, and README.md says that "a test that's labelled two-tailed is held to that".
- Seen: Consistent, with no query. The working says "This is read as a one-tailed test".
- It also passes if the second sentence is "Recall rose (t(28) = 2.20, p = .018), two-tailed." or "Recall rose, two-tailed t(28) = 2.20, p = .018."
- A one-tailed label is lost in the same way. "Recall rose, t(28) = 2.20, p = .036, d = 0.40, one-tailed." is Consistent, but it's Flagged with the label before d.

**2. A number that counts nobody is taken for the sample size, in place of the stated one.** The first review's cases took another group's size. These aren't the size of any group. Confirm all in each.

- Input: "We tested 21 people. In Experiment 2 participants rated it highly (M = 3.48)."
- Right: Consistent, as 73 ÷ 21, which it is with a comma after "Experiment 2".
- Seen: Flagged, and the authors are asked about "2 people". With "Grade 5 students" it's checked with 5, and with "COVID-19 patients" with 19.
- It also passes an impossible average. "We tested 20 people. In 2019 participants rated it highly (M = 3.47)." is Consistent, "with 2,019 ratings".
- After "We tested 1 020 participants.", the sound "Liking was high (M = 3.47)." is flagged with 20.

**3. A test is flagged for a p-value that isn't its own.** README.md says that a statistic gets a p-value only if nothing but its own effect sizes and intervals come between.

- Input: "Neither mattered, F(1, 27) < 1, and p < .001 for sex."
- Right: an Unchecked F and an Unchecked p-value, as when "but" joins them.
- Seen: Flagged, with a query that quotes "F(1, 27) < 1, and p < .001".
- So too in "Age had no effect, F(1, 27) = 0.50 (p < .05 for all other effects)." and "Age had no effect, F(1, 27) = 0.50; P < .05 was considered significant."
- So too in "Means were equal, t(28) = 0.50; V = 120, p = .01.", where V is the signed-rank statistic as R prints it. With W in its place, the two are listed apart.

**4. A sound test is flagged though its sentence names its correction, or the passage its tails.** README.md leaves the first kind unchecked, and lets one mention of one-tailed tests cover every test without a label.

- Input: "Recall rose, t(28) = 2.20, p = .108 (adjusted for three comparisons)." Right: Unchecked, as it is with "corrected". Seen: Flagged and queried. So is "It differed, GG-adjusted F(2, 58) = 3.50, p = .055."
- Input: "By Šídák’s test, recall rose, t(28) = 2.20, p = .105." Right: Unchecked, as it is with "Šidák". Seen: Flagged, as with "Sidák".
- Pasting does the same to a name. "In Bonferroni tests, recall rose, t(28) = 2.20, p = .108." is Flagged if the name is broken across lines as "Bonfer-" and "roni", or holds an unseen soft hyphen (U+00AD). "Scheffé" is missed if it has a PDF's ligature "ﬀ" (U+FB00).
- Input: "We used one- and two-tailed tests. Recall rose, t(28) = 2.20, p = .018." Right: Consistent, as it is with "two- and one-tailed". Seen: Flagged, and the working says that the passage doesn't say it was one-tailed.

**5. A standard deviation is checked as an average.**

- Input: "The mean and standard deviation were 3.48 and 1.11, respectively (n = 21)." Confirm all.
- Right: just 3.48 is checked. README.md says that the page lists the averages, "and not the standard deviations that follow".
- Seen: 1.11 is Flagged, and the authors are asked to confirm that average. So too with "variance" or "standard error", and in "Liking was high (M = 3.48, 1.11 SD, n = 21)."

**6. The working warns that a slip may bear on a conclusion, by counting tails that the authors didn't use.**

- Input: "All tests were one-tailed. Recall rose, t(28) = 1.80, p = .03."
- Right: it's Flagged, but the one-tailed p-value is .041, so both are below .05. With "(one-tailed)" after the p-value, the page gives .041 and no warning.
- Seen: "The two p-values are on opposite sides of .05, so this may bear on a conclusion." The working and the query give only the two-tailed .0818 to .0835.
- So too for "Recall rose, one-tailed t(28) = 1.80, p = .03." and "Recall rose, F(1, 28) = 3.24, p = .03 (one-tailed)."

**7. A heading on the line above counts as part of the sentence.** This is another way into the first review's bugs 3 and 5, and needs only a single line break after a heading.

- Input: the lines "Reslts" and "Cats were liked (M = 3.47, n = 20)." Confirm all, and mend the heading. Right: still Flagged, as the ticket says of a typo elsewhere. Seen: To confirm.
- Input: the lines "Tukey comparisons" and "Recall rose, t(28) = 2.20, p = .90." Right: Flagged, as it is with a blank line between. Seen: Unchecked.

### For the owner to decide

These follow README.md's rules, but each could hurt a user.

- **Should a correction excuse a p-value that's too small?** "After Bonferroni correction, recall rose, t(28) = 1.20, p = .001." is Unchecked, with no query, and the working says that the correction "could explain that". But p is .24, and Bonferroni's method only raises it. "Corrected recognition was higher" excuses it too.
- **Should a general mention of one-tailed tests let "p > .05" pass for a large statistic?** After "Some tests were one-tailed.", "Recall did not differ, t(28) = 5.20, p > .05." is Consistent, as an effect against the prediction. So is "F(1, 28) = 27.0, p > .05". README.md warns only of halved p-values.
- **Should "ε = 1" and "p = 0" stand for half a unit either way?** Choose Sphericity for "It differed, F(2, 58) = 3.50, p = .065, Huynh–Feldt ε = 1." Then ε stands for .5 to 1, and it's Consistent, though with no correction p is .037. "t(28) = 1.20, p = 0" is Consistent too, though p is .24.
- **Should naming Greenhouse–Geisser loosen an F with one first degree of freedom,** which the page won't offer Sphericity for? "F(1, 28) = 4.50, p = .030" then passes, though p is .043.
- **Should SPSS's "equal variances not assumed" count as Welch's method?** "With equal variances not assumed, t(5) = 2.50, p = .051." is Flagged, and with "unequal variances" it's Consistent.
- **Is a slow keystroke acceptable in a long passage that names Greenhouse–Geisser?** With 100 F tests, each digit typed into an average's sample size took 0.6 seconds, and with 400 it took 2.7. Without the name it took 0.05 at most.
