// Why tidying may leave a setting that doesn't change its own path's value.

part of inherited

pub spec fn is_spared(path: TreePath, sparing: [TreePath]) -> Bool {
  any top in sparing { top.contains(path) }
}

// The pin is the only one above the setting that's below it, which gives a different value.
pub spec fn PathMap.holds_back(self, pin: TreePath, below: TreePath) -> Bool {
  @setting_at(pin) is some(:pin(value))
    and @setting_at(below) is some(setting)
    and setting.given() != some(value)
    and every above: TreePath {
      (above.contains(below) and above != below and @setting_at(above) is some(:pin(_)))
        == (above == pin)
    }
}
