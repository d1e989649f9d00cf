// The name under which the player is billed. It's kept once, for all cakes.
import storage

pub const placeholder = "The Great Slicini"
pub const longest = 20

live kept = storage.slot("stage-name", "", shows_notice: false)

// A longer name than the field takes might cover the poster.
pub live typed: Text = @kept.value.first_chars(longest)
pub live billed: Text = if @typed.is_blank() { placeholder } else { @typed.trim() }

pub fn set(name: Str) { @kept.set(name) }
