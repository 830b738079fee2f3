part of heatmap

proof fn worse_is_transitive(measure: Measure, a: Outlook, b: Outlook, c: Outlook) {
  about measure.is_worse(a, b), measure.is_worse(b, c)
  claim if measure.is_worse(a, b) and measure.is_worse(b, c) { measure.is_worse(a, c) }
}
