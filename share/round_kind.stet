// The two ways to play a round. A Challenge round has allowances, and points for setting.
pub table RoundKind | label: Str {
  classic           | "Classic"
  challenge         | "Challenge"
}
