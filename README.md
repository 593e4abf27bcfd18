# focus_stack
Merges photographs that are focused at different depths into one sharp picture. It's a library for
Rust programs, and is under construction.
