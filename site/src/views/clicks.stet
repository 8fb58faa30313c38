// Telling what kind of click a button has had.

// Enter and Space send a click too, which has no count.
pub fn is_from_key(click: PointerEvent) -> Bool { click.click_count == 0 }

// Whether it's the second half of a double click, or any later one in the same run.
pub fn is_repeat(click: PointerEvent) -> Bool { click.click_count > 1 }
