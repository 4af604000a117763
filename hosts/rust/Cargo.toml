[package]
name = "caller"
version = "0.1.0"
edition = "2021"

[dependencies]
stet_findmypage = { path = "../../dist/rust" }
