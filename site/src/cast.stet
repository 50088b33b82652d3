// The people of the market. Each has one boat, so a Person also stands for that boat.

pub type Trade = grower | grocer | cook | potter | washer | florist | brewer | monk | shopper

// `home` is the column of the canal where the boat is tied up at dawn.
pub table Person | title: Str    | job: Str        | trade: Trade | home: Int {
  bua            | "Grandma Bua" | "gardener"      | :grower      | 0
  chai           | "Uncle Chai"  | "gardener"      | :grower      | 1
  fon            | "Fon"         | "gardener"      | :grower      | 2
  mali           | "Mali"        | "flower seller" | :florist     | 3
  dao            | "Auntie Dao"  | "greengrocer"   | :grocer      | 4
  somsak         | "Somsak"      | "greengrocer"   | :grocer      | 5
  nok            | "Nok"         | "postwoman"     | :shopper     | 6
  noi            | "Mae Noi"     | "noodle cook"   | :cook        | 7
  heng           | "Heng"        | "coffee seller" | :brewer      | 8
  lek            | "Big Lek"     | "noodle cook"   | :cook        | 9
  tam            | "Tam"         | "dishwasher"    | :washer      | 10
  wan            | "Teacher Wan" | "schoolteacher" | :shopper     | 11
  kiet           | "Old Kiet"    | "potter"        | :potter      | 12
  pim            | "Pim"         | "potter"        | :potter      | 13
  yot            | "Yot"         | "ferryman"      | :shopper     | 14
  anan           | "Phra Anan"   | "monk"          | :monk        | 15
}
