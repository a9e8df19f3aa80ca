// The only way for `merge` itself to panic, which takes more than 1 TiB of copies.
pub fn too_heavy() -> never {
  panic("the copies' weights add up to more than can be counted")
}
