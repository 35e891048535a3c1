// Turns a script's definitions into clips, and rejects any edit that doesn't fit.
import ./catalog { Catalog }
import ./clips { Clip, Misfit }
import ./curves { Fade }
import ./problem { Problem }
import ./syntax { Expression }

type Assembler { clips: Map<Text, Clip> = Map() }

// Returns the clip of this name. The other definitions are checked too, even if it doesn't use
// them.
pub fn assemble(catalog: Catalog, wanted: Str) -> Clip {
  require catalog.definitions.has(wanted)

  var assembler = Assembler {}
  for name, definition in catalog.definitions {
    assembler.clips[name] = assembler.build(definition.body)
  }

  assembler.clips[wanted]
}

fn Assembler.build(edit self, expression: Expression) -> Clip {
  match expression.form {
    :recording(recording) => clips.whole(recording)
    :named(name) => @clips[name]
    :sequence(items) => clips.sequence(items.map(item => @build(item)))
    :overlay(layers) => clips.overlay(layers.map(layer => @build(layer)))
    :excerpt(inner, trim) => {
      source = @build(inner)
      source.excerpt(trim.from, trim.to else source.length)
    }
    :fade(inner, direction, ramp) =>
      @build(inner).shaped(:fade(Fade { direction, shape: ramp.shape, length: ramp.length }))
    :volume(inner, percent) => @build(inner).shaped(:volume(percent))
  } catch Misfit(misfit) {
    fail Problem { at: expression.at, message: misfit.message() }
  }
}
