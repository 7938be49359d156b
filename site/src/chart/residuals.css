path { fill: none; stroke: white; stroke-width: 0.55; stroke-linecap: round; stroke-linejoin: round }
text { fill: #dbe4fb; font-size: 3.6px; text-anchor: end }

@container (max-height: 440px) {
  text { font-size: 5.5px }
}
