[package]
name = "tended_apart"
version = "0.1.0"
edition = "2021"

[dependencies]
stet_garden = { path = "../../dist/rust" }
