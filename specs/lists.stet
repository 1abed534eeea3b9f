// What claims say about any list of texts, such as versions or the names of axes.

pub spec fn has_no_repeats(items: [Text]) -> Bool {
  every later in 0..items.size {
    every earlier in 0..later { items[earlier] != items[later] }
  }
}
