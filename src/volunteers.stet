// When each volunteer could go to a square.

import ./times { Span }

// Hours when a volunteer could go to the square with this name, or to any if there's none.
pub data FreeHours { square: Text?, observer: Text, span: Span }
