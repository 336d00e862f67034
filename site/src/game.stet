// The game in progress.
import ./sheep { Sheep }
import ./tag { Tag }

pub var sheep = Sheep(Tag { breed: :lamb, number: 1 })
pub var shearing = @sheep.unshorn

pub live edge = @shearing.coat.grid.tufts().filter(tuft => @shearing.coat.is_on_edge(tuft))
