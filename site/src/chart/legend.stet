pub view Legend() {
  <ul aria-label="Key to the chart">
    <li class="key-planned">"Planned"</li>
    <li class="key-pinned">"Pinned"</li>
    <li class="key-measured">"Measured"</li>
    <li class="key-suspect">"Suspect"</li>
    <li class="key-set-aside">"Set aside"</li>
    <li class="key-unsampled">"Unsampled"</li>
    <li class="key-blocked">"Blocked"</li>
    <li class="key-cable">"Cable and its limits"</li>
  </ul>
}
