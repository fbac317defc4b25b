// An invented results section, with something of every kind that the page can find.
pub const example = """
  Results

  Participants who took notes by hand rated the lecture as clearer (M = 5.19, SD = 1.12, n = 28) than those who typed (M = 4.32, SD = 1.15, n = 28), t(54) = 2.87, p = .006, d = 0.77. Across all three conditions, the effect of method on clarity was reliable, F(2, 81) = 6.41, p = .003.

  One week later, the handwriting group also recalled more of the lecture’s main ideas, t(54) = 1.79, p = .03, and felt more confident, t(51.3) = 2.31, p = .025. Confidence was related to recall, r(82) = .34, p = .002. The conditions did not differ in time spent revising, F(2, 81) = 0.84, p = .44.

  The share of students who chose to keep their method differed by condition, χ²(2, N = 84) = 7.52, p < .01. Those who typed reported more distraction, t = 2.45, p = .018.
  """
