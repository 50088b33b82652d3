// Everything that the camera can ride.

pub type Kind = bowl | lime | chili | basil | coin | rumor | flower | drink

pub fn Kind.is_garnish(self) -> Bool { self is :lime | :chili | :basil }

pub table Thing | title: Str     | kind: Kind | color: Literal {
  blue_bowl     | "blue bowl"    | :bowl      | "#2f6fc1"
  red_bowl      | "red bowl"     | :bowl      | "#cf3f34"
  jade_bowl     | "jade bowl"    | :bowl      | "#3f9f7f"
  plum_bowl     | "plum bowl"    | :bowl      | "#82458f"
  black_bowl    | "black bowl"   | :bowl      | "#3a3540"
  plump_lime    | "plump lime"   | :lime      | "#74b72e"
  dark_lime     | "dark lime"    | :lime      | "#2f7d32"
  yellow_lime   | "yellow lime"  | :lime      | "#d3cd35"
  pale_lime     | "pale lime"    | :lime      | "#b2d977"
  sour_lime     | "sour lime"    | :lime      | "#45b058"
  red_chili     | "red chili"    | :chili     | "#dc2f24"
  green_chili   | "green chili"  | :chili     | "#4a9e35"
  orange_chili  | "orange chili" | :chili     | "#f08122"
  dried_chili   | "dried chili"  | :chili     | "#8c2a22"
  sweet_basil   | "sweet basil"  | :basil     | "#43a047"
  purple_basil  | "purple basil" | :basil     | "#74478c"
  lemon_basil   | "lemon basil"  | :basil     | "#9dc043"
  holy_basil    | "holy basil"   | :basil     | "#24734f"
  gold_coin     | "gold coin"    | :coin      | "#f2bd2c"
  silver_coin   | "silver coin"  | :coin      | "#c3cad2"
  copper_coin   | "copper coin"  | :coin      | "#d37f48"
  brass_coin    | "brass coin"   | :coin      | "#c4a23f"
  bronze_coin   | "bronze coin"  | :coin      | "#a17540"
  tin_coin      | "tin coin"     | :coin      | "#97a5ad"
  mossy_coin    | "mossy coin"   | :coin      | "#7fae8c"
  sooty_coin    | "sooty coin"   | :coin      | "#74706e"
  rusty_coin    | "rusty coin"   | :coin      | "#b85c3a"
  rosy_coin     | "rosy coin"    | :coin      | "#e6a595"
  foreign_coin  | "foreign coin" | :coin      | "#8fa9d6"
  lucky_coin    | "lucky coin"   | :coin      | "#f5dc74"
  hat_rumor     | "hat rumor"    | :rumor     | "#8a63d2"
  fish_rumor    | "fish rumor"   | :rumor     | "#2793b8"
  love_rumor    | "love rumor"   | :rumor     | "#dd5590"
  money_rumor   | "money rumor"  | :rumor     | "#cf8a16"
  ghost_rumor   | "ghost rumor"  | :rumor     | "#667592"
  pink_lotus    | "pink lotus"   | :flower    | "#f283ae"
  white_lotus   | "white lotus"  | :flower    | "#eee3d0"
  blue_lotus    | "blue lotus"   | :flower    | "#8d9bec"
  iced_coffee   | "iced coffee"  | :drink     | "#6d4329"
  iced_tea      | "iced tea"     | :drink     | "#e5832f"
}
