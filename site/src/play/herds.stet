// The herds that can be played, and the codes that name them in an address.
import ../puzzle/puzzle { HerdSize, Recipe }
import ../rules/seam { Strictness }

// These seeds were picked for having many ways to merge besides the one that was dealt.
pub table Chapter | title: Str             | size: HerdSize | strictness: Strictness | seed: u32 {
  pair            | "Two by Two"           | 2              | 55                     | 19
  crowd           | "Three’s a Crowd"      | 3              | 55                     | 8
  square          | "A Square Meal"        | 4              | 58                     | 2
  five            | "The Watering Hole"    | 5              | 60                     | 5
  six             | "Six of One"           | 6              | 62                     | 5
  seven           | "An Older, Wiser Lion" | 7              | 65                     | 9
  dazzle          | "The Full Dazzle"      | 8              | 68                     | 3
}

const wild_strictness = 60

pub type Herd = chapter(Chapter) | wild(size: HerdSize, seed: u32)

pub fn Herd.recipe(self) -> Recipe {
  // These are the sizes and the lions' figures that README.md gives.
  claim if self is :chapter(it) {
    result.size == 2 + Int(it) and result.strictness == [55, 55, 58, 60, 62, 65, 68][Int(it)]
  }

  claim if self is :wild(size, seed) { result == Recipe { size, strictness: 60, seed } }

  match self {
    :chapter(it) => Recipe { size: it.size, strictness: it.strictness, seed: it.seed }
    :wild(size, seed) => Recipe { size, strictness: wild_strictness, seed }
  }
}

pub fn Herd.title(self) -> Text {
  match self {
    :chapter(it) => it.title
    :wild(size, _) => "A Wild Herd of {size}"
  }
}

// A chapter's code is its number, and a wild herd's is like "wild-5-1234".
pub fn Herd.code(self) -> Text {
  match self {
    :chapter(it) => "{Int(it) + 1}"
    :wild(size, seed) => "wild-{size}-{seed}"
  }
}

pub fn Herd.from_code(code: Str) -> Herd? {
  if code.strip_prefix("wild-") is some(rest) {
    (size, seed) = rest.cut('-')
    return :wild(try HerdSize.of(try size.to_int()), try u32.of(try (try seed).to_int()))
  }

  :chapter(try Chapter.all.first_where(it => Herd.chapter(it).code() == code))
}

// A link that's shared leads to the herd that it was made for.
pub proof fn code_reads_back(herd: Herd) { claim Herd.from_code(herd.code()) == herd }

pub fn Herd.next_chapter(self) -> Chapter? {
  :chapter(it) = self else return none
  Chapter.all.get(Int(it) + 1)
}
