// The tools, and what a stroke of each one does.
import ./grid { Tile }
import ./ground { Ground, Piece }
import ./smoothing
import ./town { Change }

pub type Tool = look | road | piece(Piece) | eraser

pub fn Tool.change(self, tiles: [Tile], land: Ground) -> Change? {
  match self {
    :look => none
    :road => :pave(smoothing.smoothed(tiles, land))
    :piece(:landmark(landmark)) => :place(:landmark(landmark), tiles.last_items(1))
    :piece(piece) => :place(piece, tiles)
    :eraser => :clear(tiles)
  }
}

pub table label(tool: Tool) -> Str {
  :look                      => "Look"
  :road                      => "Road"
  :piece(:house)             => "House"
  :piece(:trees)             => "Trees"
  :piece(:water)             => "Water"
  :piece(:landmark(:mill))   => "Mill"
  :piece(:landmark(:church)) => "Church"
  :piece(:landmark(:school)) => "School"
  :piece(:landmark(:inn))    => "Inn"
  :piece(:landmark(:market)) => "Market"
  :piece(:landmark(:castle)) => "Castle"
  :eraser                    => "Erase"
}

pub table hint(tool: Tool) -> Str {
  :look                => "Click a street or a house to look it up. Drag to move the map once it's zoomed."
  :road                => "Drag to draw a road, or click to drop one tile. The town does the paperwork."
  :piece(:house)       => "Click beside a road to build a house, or drag to build a row."
  :piece(:trees)       => "Drag to plant trees. A road that's lined with them becomes an avenue."
  :piece(:water)       => "Drag to dig a pond. If it reaches the edge of the map, it's a river."
  :piece(:landmark(_)) => "Click to build it. Streets within two tiles may take its name."
  :eraser              => "Click or drag to erase."
}
