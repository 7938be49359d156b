// Guards for a button whose click moves something else under the pointer, such as the next star or
// another row. The later clicks of a multiple click would land on that.

// A press by a key counts as 0 clicks, so it passes.
pub fn is_first_click(event: PointerEvent) -> Bool { event.click_count <= 1 }

// This weaker guard is only for an obstruction's ✕. It stops a double click, but a third click
// passes and removes the obstruction that has moved up. README.md gives that as a limit.
pub fn is_second_click(event: PointerEvent) -> Bool { event.click_count == 2 }
