// The filters, each of which is a slider with two thumbs, under a histogram.
import widgets/range_slider
import ./histogram { Histogram }
import ./project
import ./scale { scale_of }
import ./wishes { Band, Measure, Wishes }
import ./words

pub view Filters() {
  <div class="title-bar">
    <h2>"What should it do?"</h2>
    <button
      class="ghost small"
      disabled={project.wishes == Wishes {}}
      on.click={project.clear_wishes()}
    >
      "Clear filters"
    </button>
  </div>
  <div class="filters">
    for measure in Measure.all {
      <Filter measure={measure} band={project.wishes.band(measure)}/>
    }
  </div>
}

view Filter(measure: Measure, band: Band) {
  live scale = scale_of(measure)
  var thumbs = @scale.thumbs_for(band)

  // The band also changes when the filters are cleared, or are set in another tab.
  task follow_band {
    restart on band

    @thumbs = @scale.thumbs_for(band)
  }

  <div class="filter" data-measure={measure} class.is-set={band != Band {}}>
    <h3>{measure.label}</h3>
    <output>{words.band(measure, band)}</output>
    <Histogram measure={measure}/>
    <range_slider.Slider
      class="thumbs"
      style.--low={F64(@thumbs.low) / F64(@scale.top())}
      style.--high={F64(@thumbs.high) / F64(@scale.top())}
      aria-label={measure.label}
      low_label="Least {measure.name}"
      high_label="Most {measure.name}"
      max={@scale.top()}
      step={@scale.step}
      value={edit @thumbs}
      on.input={project.set_band(measure, @scale.band_at(@thumbs))}
    />
  </div>
}
