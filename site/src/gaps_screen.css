.charts {
  display: grid; gap: 1rem; margin: 0; padding: 0; list-style: none;
  grid-template-columns: repeat(auto-fill, minmax(min(19rem, 100%), 1fr));
}
.charts > li { display: grid; grid-template-rows: auto 1fr; gap: .75rem; padding: 1rem }
.charts header { display: flex; align-items: start; justify-content: space-between; gap: .5rem }
.charts h2 { margin: 0; font-size: 1.1rem; overflow-wrap: anywhere }
.charts a { color: inherit; text-decoration: none }
.charts a:hover { text-decoration: underline }
