// Worlds that several modules' tests share.
import ./world { World }

pub const ardra_json: Str = embed "../examples/ardra.json"

pub fn ardra() -> World { world.parse(ardra_json) }
