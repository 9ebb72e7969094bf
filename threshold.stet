// Decides whether trimming a text is worth the copying.

pub type Percent = Int where 0 <= it <= 100

// How much a trim has to save. It has to reach both numbers, so `Threshold {}` asks for just one
// byte. A trim also has to save 16 bytes for each separate stretch that it adds.
pub data Threshold {
  bytes: Size = 0,

  // A share of the text's size before the trim. This limits the copying: at 25, a trim copies at
  // most three bytes for each one that it saves.
  percent: Percent = 0,
}

// Something is saved, and the caller's two numbers are honored exactly, with no rounding either
// way.
pub spec fn Threshold.is_reached(self, text_size: Int, kept_size: Int) -> Bool {
  kept_size < text_size
    and kept_size + @bytes <= text_size
    and kept_size * 100 <= text_size * (100 - @percent)
}

pub fn Threshold.allows_trim(self, text_size: Size, kept_size: Size) -> Bool {
  claim never panics
  claim result == @is_reached(text_size, kept_size)

  // Nothing is copied for no gain, or out of proportion to the gain.
  claim if result { kept_size < text_size }
  claim if result and @percent >= 50 { kept_size <= text_size - kept_size }

  saving = text_size - kept_size
  saving > 0 and saving >= @bytes and saving * 100 >= text_size * @percent
}
