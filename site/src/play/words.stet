// The names and sentences that the page shows.
import ../rules/seam { Fit }

const names: List<Text> = ["Zara", "Zeke", "Ziggy", "Zola", "Zuri", "Zed", "Zinnia", "Zorro"]

pub fn name(zebra: Size) -> Text { names[zebra] }

pub table fit(of: Fit) -> Str {
  :merged     => "merged"
  :too_short  => "too short"
  :mismatched => "stripes break"
}
