// What the rack shows.
import ./rules/demand { Resource }
import ./scene { Frame, Scene }
import ./state

pub var resource = Resource.memory

pub live shown = Scene(state.current, Frame {}, @resource)

pub fn size_by(chosen: Resource) { @resource = chosen }
