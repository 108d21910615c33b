import ../wording { trial_p_text }

fn reads_under_a_twentieth(p: Str) -> Bool {
  (figure, is_bound) = (p.strip_prefix("< ") else p, p.starts_with("<"))
  value = figure.to_float() else panic("a p-value is a number, or a bound")
  value < 0.05 or (is_bound and value == 0.05)
}

test "a pill that's ahead is called significant just when its p-value reads as under 0.05" {
  for score in 0..=9999 {
    is_called_significant = gossip(score).lower_ascii().contains("significant")
    expect reads_under_a_twentieth(trial_p_text(score)) == is_called_significant
  }
}
