// The arithmetic that the proofs in sections.stet need. None of it runs, and the prover checks all
// of it, so someone who's checking the geometry can pass over this file.
part of sections

// For `side_rise_mm`: a strip rises or falls by no more than the steepest slope would over its run.
proof fn product_is_within(run: Int, slope: Int, steepest: Int) {
  require run >= 0, slope.abs() <= steepest
  claim -run * steepest <= run * slope <= run * steepest
}

// For `side_rise_mm`: each width and slope that it works out is the textbook's, multiplied by
// `progress.whole`.
proof fn scaled_values_are_blends(start: Side, end: Side, progress: Progress) {
  claim is_blend_of_widths(start.lane_width_mm, end.lane_width_mm, progress)
  claim is_blend_of_widths(start.shoulder_width_mm, end.shoulder_width_mm, progress)
  claim is_blend_of_slopes(start.lane_slope_percent, end.lane_slope_percent, progress)
  claim is_blend_of_slopes(start.shoulder_slope_percent, end.shoulder_slope_percent, progress)
  claim is_blend_of_slopes(start.side_slope_percent, end.side_slope_percent, progress)
}

spec fn is_blend_of_widths(start: Width, end: Width, progress: Progress) -> Bool {
  scaled = start * (progress.whole - progress.done) + end * progress.done
  blend(start, end, ratio(progress.done, progress.whole)) == ratio(scaled, progress.whole)
}

spec fn is_blend_of_slopes(start: Slope, end: Slope, progress: Progress) -> Bool {
  scaled = start.units * (progress.whole - progress.done) + end.units * progress.done
  blend_slopes(start, end, ratio(progress.done, progress.whole))
    == ratio(scaled, progress.whole * 100_000)
}

// For `side_rise_mm`: adding up each strip's run times its slope gives what walking out across them
// does. Every length and slope is multiplied by `whole`.
proof fn sum_of_strips_is_walk(
  out: Int,
  whole: Int,
  lane_width: Int,
  shoulder_width: Int,
  lane_slope: Int,
  shoulder_slope: Int,
  side_slope: Int,
) {
  require whole > 0, shoulder_width >= 0

  spec lane = min(out, lane_width)
  spec shoulder = min(out - lane, shoulder_width)
  spec paved_rise = lane * lane_slope + shoulder * shoulder_slope
  spec side_rise = (out - lane - shoulder) * side_slope
  spec sum = ratio(paved_rise + side_rise, whole * whole * 100_000)
  spec slope_scale = whole * 100_000
  spec walked = walk_out(
    ratio(out, whole),
    ratio(lane_width, whole),
    ratio(shoulder_width, whole),
    ratio(lane_slope, slope_scale),
    ratio(shoulder_slope, slope_scale),
    ratio(side_slope, slope_scale),
  )
  claim sum.equals(walked)

  prove ratio(out, whole).minus(ratio(lane_width, whole)).is_at_most(ratio(shoulder_width, whole))
    == (out - lane_width <= shoulder_width)
  if out <= lane_width {
    same_when_scaled(sum, walked, 1)
  } else if out - lane_width <= shoulder_width {
    same_when_scaled(sum, walked, whole * whole * slope_scale)
  } else {
    at_shoulder_edge = ratio(lane_width, whole)
      .times(ratio(lane_slope, slope_scale))
      .plus(ratio(shoulder_width, whole).times(ratio(shoulder_slope, slope_scale)))
    beyond = ratio(out, whole)
      .minus(ratio(lane_width, whole))
      .minus(ratio(shoulder_width, whole))
      .times(ratio(side_slope, slope_scale))
    same_when_scaled(ratio(paved_rise, sum.bottom), at_shoulder_edge, sum.bottom)
    tops_add_up(paved_rise, side_rise, sum.bottom, at_shoulder_edge, beyond)
  }
}

// For `Sections.rise_mm`, which multiplies a stake's own offset by `progress.whole` and divides it
// again. The textbook takes the offset as it is, and gives the same rise.
proof fn own_offset_needs_no_scaling(
  rise: Rational,
  start: Side,
  end: Side,
  progress: Progress,
  offset: Int,
  scaled_offset: Int,
) {
  spec along = ratio(progress.done, progress.whole)

  require rise.equals(textbook_rise(start, end, along, ratio(scaled_offset.abs(), progress.whole)))

  claim if scaled_offset == offset * progress.whole {
    rise.equals(textbook_rise(start, end, along, exactly(offset.abs())))
  }

  if scaled_offset == offset * progress.whole {
    walk_scales_with_distance(
      offset.abs(),
      progress.whole,
      blend(start.lane_width_mm, end.lane_width_mm, along),
      blend(start.shoulder_width_mm, end.shoulder_width_mm, along),
      blend_slopes(start.lane_slope_percent, end.lane_slope_percent, along),
      blend_slopes(start.shoulder_slope_percent, end.shoulder_slope_percent, along),
      blend_slopes(start.side_slope_percent, end.side_slope_percent, along),
    )
    rational.equals_unscaled(
      rise,
      textbook_rise(start, end, along, exactly(offset.abs())),
      progress.whole,
    )
  }
}

// For `own_offset_needs_no_scaling`: multiplying the top and bottom of the distance by `factor`
// does just that to the rise. A Rational is never reduced, so the prover has to be shown this.
proof fn walk_scales_with_distance(
  out: Int,
  factor: Int,
  lane_width: Rational,
  shoulder_width: Rational,
  lane_slope: Rational,
  shoulder_slope: Rational,
  side_slope: Rational,
) {
  require factor > 0

  spec plain = exactly(out)
  spec scaled = ratio(out * factor, factor)
  claim walk_out(scaled, lane_width, shoulder_width, lane_slope, shoulder_slope, side_slope)
    == walk_out(plain, lane_width, shoulder_width, lane_slope, shoulder_slope, side_slope)
      .times(ratio(factor, factor))

  // Both walks end on the same strip.
  is_on_lane = plain.is_at_most(lane_width)
  is_within_shoulder = plain.minus(lane_width).is_at_most(shoulder_width)
  prove scaled.is_at_most(lane_width) == is_on_lane
  prove scaled.minus(lane_width).is_at_most(shoulder_width) == is_within_shoulder
  if not is_on_lane and not is_within_shoulder {
    side_slope_scales_with_run(
      lane_width.times(lane_slope).plus(shoulder_width.times(shoulder_slope)),
      plain.minus(lane_width).minus(shoulder_width),
      scaled.minus(lane_width).minus(shoulder_width),
      side_slope,
      factor,
    )
  }
}

// For `walk_scales_with_distance`: its hardest case, which is a walk that ends on the side slope.
proof fn side_slope_scales_with_run(
  at_shoulder_edge: Rational,
  run: Rational,
  scaled_run: Rational,
  slope: Rational,
  factor: Int,
) {
  require scaled_run == run.times(ratio(factor, factor))
  claim at_shoulder_edge.plus(scaled_run.times(slope))
    == at_shoulder_edge.plus(run.times(slope)).times(ratio(factor, factor))
}
