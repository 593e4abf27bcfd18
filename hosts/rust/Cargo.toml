[package]
name = "stack_photos"
version = "0.1.0"
edition = "2021"

[dependencies]
stet_focus_stack = { path = "../../dist/rust" }
