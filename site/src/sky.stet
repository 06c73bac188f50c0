// What lies over the whole picture: the rain, and the shade at its edges.
import graphics { Fragment }
import shading { Rgb, Rgba, floor, fract, random, rgb, smoothstep, vec2, white }
import ./water { Moment }

// The light that the picture is multiplied by. It's warm in the sun, and cold under the rain.
pub fn light_at(pixel: Fragment, moment: Moment) -> Rgb {
  vignette = 1 - smoothstep(0.3, 0.95, (pixel.uv - vec2(0.46, 0.44)).length()) * 0.6
  white.mix(rgb(0.5, 0.56, 0.72), moment.gloom) * vignette
}

// The picture is cut into slanting lanes, and a drop falls down each at its own speed.
pub fn rain_at(pixel: Fragment, moment: Moment) -> Rgba {
  across = (pixel.uv.x * moment.view.size.x / moment.view.size.y + pixel.uv.y * 0.16) * 75
  luck = random(floor(across).to_int_clamped(0, 9999))
  fall = fract(pixel.uv.y * 0.8 - fract(moment.time * (1.1 + luck)) + luck * 37)
  streak = smoothstep(0.91, 1, fall) * smoothstep(0.11, 0, (fract(across) - 0.5).abs())
  rgb(0.6, 0.7, 0.8)
    .with_alpha(streak * smoothstep(0, 0.3, moment.gloom - fract(luck * 13) * 0.7) * 0.4)
}
