// The papers that a setter can choose from. The page has a class for each, such as "paper-sky".
pub table PaperColor | label: Str {
  butter             | "Butter"
  coral              | "Coral"
  rose               | "Rose"
  lilac              | "Lilac"
  sky                | "Sky"
  mint               | "Mint"
}
