pub fn problem_of(design: Design, kept: [List<Size>] = []) -> Problem {
  Problem.new(design, Graph.new(design), kept)
}
