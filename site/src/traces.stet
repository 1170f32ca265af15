// The pellets and scrapes that crabs leave. A million of them would be slow to draw one by one, so
// each is stamped once on a texture that has a texel for every cell, and pixels look them up there.
import gpu
import graphics { RenderPass, Sampler, Texture, create_texture_by_drawing }
import math { tau }
import shading {
  Camera2d, Quad, Rgba, Vec2, direction, floor, fract, gray, rgba, saturate, smoothstep, srgb,
  transparent, vec2,
}
import ./crab { Mark }
import ./furrows { Furrow }
import ./ground { Surface }
import ./imprints { Ball }
import ./scene { Scene }
import ./shapes
import ./shore { Shore }

const pellet_color = srgb(0xfae6c0)
const scrape_radius = 1.25
const as_data = Sampler { repeats: false, srgb: false, mipmaps: false }

// In `pellets`, red and green say where in its cell a pellet lies, blue is its radius, and alpha is
// 1 if there is one. In `scrapes`, red is the depth.
pub type Traces { pellets: Texture, scrapes: Texture, size: Vec2 }

pub fn Traces.new(land: Shore) -> Traces {
  Traces {
    pellets: blank_texture(land, :rgba8),
    scrapes: blank_texture(land, :r8),
    size: land.size(),
  }
}

fn blank_texture(land: Shore, format: graphics.Format) -> Texture {
  create_texture_by_drawing(
    land.columns,
    land.rows,
    transparent,
    (edit _) => {},
    format: format,
    sampler: as_data,
  )
}

pub fn Traces.clear(self) {
  @pellets.redraw(transparent, (edit _) => {})
  @scrapes.redraw(transparent, (edit _) => {})
}

pub fn Traces.stamp(self, new_marks: [Mark]) {
  if new_marks.is_empty() { return }

  (marks, camera) = (gpu.Buffer.of(new_marks), @camera())
  @pellets.redraw(none, (edit pass) => {
    stamp_pellets(edit pass, marks.size, camera, index => {
      mark = marks.items()[index]
      Ball { at: mark.pellet, grains: mark.grains }
    })
  })

  @scrapes.redraw(none, (edit pass) => stamp_scrapes(edit pass, marks, camera))
}

// Puts these pellets back, and the scrapes of these furrows.
pub fn Traces.restore(self, old_balls: [Ball], furrows: [Furrow]) {
  (balls, camera) = (gpu.Buffer.of(old_balls), @camera())
  @pellets.redraw(none, (edit pass) => {
    stamp_pellets(edit pass, balls.size, camera, index => balls.items()[index])
  })

  @scrapes.redraw(none, (edit pass) => stamp_furrows(edit pass, furrows, camera))
}

// Takes away the pellets at these places. Each has a texel to itself, so no other is touched.
pub fn Traces.erase_pellets(self, places: [Vec2]) {
  @pellets.redraw(none, (edit pass) => {
    pass.camera = @camera()
    pass.draw_quads(
      gpu.Buffer.of(places),
      :replace,
      at => Quad.square(at.map(floor) + 0.5, 0.5),
      (_, _) => transparent,
    )
  })
}

// Scrapes can share texels, so this needs any `kept` furrows nearby, to stamp them again.
pub fn Traces.erase_furrows(self, gone: [Furrow], kept: [Furrow]) {
  @scrapes.redraw(none, (edit pass) => {
    pass.camera = @camera()
    pass.draw_quads(
      gpu.Buffer.of(gone),
      :replace,
      furrow => Quad.stroke(furrow.from, furrow.to, scrape_radius),
      (_, _) => transparent,
    )

    stamp_furrows(edit pass, kept, @camera())
  })
}

fn Traces.camera(self) -> Camera2d { Camera2d { top_left: Vec2.zero(), size: @size } }

// These two draw all the marks as one instance, which is far quicker than an instance for each.
fn stamp_pellets(edit pass: RenderPass, count: Size, camera: Camera2d, ball_at: fn(Int) -> Ball) {
  pass.draw(
    :points,
    count,
    1,
    :replace,
    (index, _) => {
      ball = ball_at(index)
      within = ball.at.map(fract)
      radius = 0.3 + ball.grains * 0.003
      (camera.project(ball.at.map(floor) + 0.5), rgba(within.x, within.y, radius, 1))
    },
    (_, texel, _) => texel,
  )
}

// Each scrape is cut out of a triangle that's large enough to hold it at any angle.
fn stamp_scrapes(edit pass: RenderPass, marks: gpu.Buffer<Mark>, camera: Camera2d) {
  pass.draw(
    :triangles,
    marks.size * 3,
    1,
    :max,
    (corner, _) => {
      mark = marks.items()[corner / 3]
      at = mark.from.mix(mark.to, 0.5) + direction(F32(corner % 3) * tau / 3) * 4
      (camera.project(at), (at - mark.from, mark.to - mark.from))
    },
    (_, (at, span), _) => scrape_texel(at, Vec2.zero(), span),
  )
}

fn stamp_furrows(edit pass: RenderPass, furrows: [Furrow], camera: Camera2d) {
  pass.camera = camera
  pass.draw_quads(
    gpu.Buffer.of(furrows),
    :max,
    furrow => Quad.stroke(furrow.from, furrow.to, scrape_radius),
    (texel, furrow) => scrape_texel(texel.position_2d(), furrow.from, furrow.to),
  )
}

fn scrape_texel(at: Vec2, from: Vec2, to: Vec2) -> Rgba {
  gray(smoothstep(scrape_radius, 0, shapes.to_segment(at, from, to))).opaque()
}

// Adds the scrapes and pellets at this place to the bare sand that's there.
pub fn Traces.over(self, bare: Surface, at: Vec2, scene: Scene) -> Surface {
  // The view may go past the beach's edge to follow a crab.
  if at.x < 0 or at.y < 0 or at.x > @size.x or at.y > @size.y { return bare }

  scraped = @scraped(bare, at, scene)
  sharpness = scene.detail(0.9)
  if sharpness == 0 { return @distant_pellets(scraped, at, scene) }

  @distant_pellets(scraped, at, scene).mix(@near_pellets(scraped, at, scene), sharpness)
}

fn Traces.scraped(self, bare: Surface, at: Vec2, scene: Scene) -> Surface {
  sunny_side = @scrapes.sample((at + scene.sunward * 0.5) / @size).r
  shady_side = @scrapes.sample((at - scene.sunward * 0.5) / @size).r
  Surface {
    color: bare.color * (1 - (sunny_side + shady_side) * 0.2),
    sunniness: bare.sunniness + (sunny_side - shady_side) * 0.45 * scene.detail(1),
  }
}

// Draws each pellet of the nine cells that could hold one that covers or shades this place.
fn Traces.near_pellets(self, under: Surface, at: Vec2, scene: Scene) -> Surface {
  shadow_offset = scene.sunward * min(scene.shadow_length * 0.5, 0.8)
  middle = (at + shadow_offset * 0.4).map(floor)
  var shade: F32 = 0
  var nearest: F32 = 9
  var on_ball = Vec2.zero()
  for k in 0..9 {
    corner = middle + vec2(F32(k % 3 - 1), F32(k / 3 - 1))
    texel = @pellets.load(corner.x.to_int_clamped(0, 9999), corner.y.to_int_clamped(0, 9999))
    if texel.a == 0 { continue }

    offset = at - corner - texel.rg()
    shade = max(
      shade,
      smoothstep(0.15, -0.15, shapes.to_segment(offset, Vec2.zero(), -shadow_offset) - texel.b),
    )
    if offset.length() - texel.b < nearest {
      (nearest, on_ball) = (offset.length() - texel.b, offset / texel.b)
    }
  }

  grain = ground.grain(at, scene)
  shaded = Surface {
    color: under.color * (1 - shade * 0.2),
    sunniness: under.sunniness * (1 - shade),
  }

  pellet = Surface { color: pellet_color * (1 + grain), sunniness: scene.on_ball(on_ball) }
  shaded.mix(pellet, scene.cover(nearest + grain * 0.25))
}

// From far off, pellets are smaller than pixels, so this only asks how thickly they lie.
fn Traces.distant_pellets(self, under: Surface, at: Vec2, scene: Scene) -> Surface {
  shade = @density(at + scene.sunward * max(scene.pixel * 0.7, 0.8), scene)
  shaded = Surface {
    color: under.color * (1 - shade * 0.2),
    sunniness: under.sunniness * (1 - shade),
  }

  shaded.mix(Surface { color: pellet_color, sunniness: 1 }, saturate(@density(at, scene) * 1.1))
}

fn Traces.density(self, at: Vec2, scene: Scene) -> F32 {
  var sum: F32 = 0
  var offset = vec2(0.3, 0.1) * scene.pixel
  for _ in 0..4 {
    sum += @pellets.sample((at + offset) / @size).a
    offset = offset.perpendicular()
  }

  sum / 4
}
