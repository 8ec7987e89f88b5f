// The things that diners ask for, in the order in which they stand along the sideboard.

// Something that doesn't fit on the tray has to be carried in a hand.
pub table Item | label: Str | fits_tray: Bool {
  mustard      | "Mustard"  | true
  bread        | "Bread"    | true
  cake         | "Cake"     | true
  wine         | "Wine"     | false
  soup         | "Soup"     | false
}
