<svg xmlns="http://www.w3.org/2000/svg" width="720" height="652" viewBox="0 0 720 652"
  role="img" font-family="Helvetica, Arial, sans-serif" font-size="13" fill="#1d232b">
<title>What drove inflation</title>
<rect width="100%" height="100%" fill="#fff"/>
<text x="24" y="42" font-size="24" font-weight="bold">What drove inflation</text>
<text x="24" y="68" font-size="15">Prices rose 2.5% in the year to January 2024.</text>
<path d="M24 96h22" stroke="#1d232b" stroke-width="2.5"/>
<text x="52" y="100" fill="#5d6672">Twelve-month change, %</text>
<path d="M226 102v-7h6v7zm8 0v-13h6v13z" fill="#5d6672"/>
<text x="247" y="100" fill="#5d6672">Contributions, percentage points</text>
<path d="M470 88v15" stroke="#5d6672" stroke-dasharray="3 3"/>
<text x="478" y="100" fill="#5d6672">New weights</text>
<path d="M52 561.74H180.00" stroke="#e6e8ec"/>
<text x="44" y="566.24" text-anchor="end" fill="#5d6672">−1</text><path d="M52 474.79H180.00" stroke="#e6e8ec"/>
<text x="44" y="479.29" text-anchor="end" fill="#5d6672">0</text><path d="M52 387.84H180.00" stroke="#e6e8ec"/>
<text x="44" y="392.34" text-anchor="end" fill="#5d6672">1</text><path d="M52 300.88H180.00" stroke="#e6e8ec"/>
<text x="44" y="305.38" text-anchor="end" fill="#5d6672">2</text><path d="M52 213.93H180.00" stroke="#e6e8ec"/>
<text x="44" y="218.43" text-anchor="end" fill="#5d6672">3</text><path d="M52 126.98H180.00" stroke="#e6e8ec"/>
<text x="44" y="131.48" text-anchor="end" fill="#5d6672">4</text>
<text x="84.00" y="622" text-anchor="middle" fill="#5d6672">Dec</text><text x="57.00" y="640">2023</text><path d="M116.00 124V640" stroke="#aab0b9" stroke-dasharray="3 3"/><text x="148.00" y="622" text-anchor="middle" fill="#5d6672">Jan</text><text x="121.00" y="640">2024</text>
<g fill="#5aa469"><title>Food</title>
<rect x="56.48" y="387.83" width="55.04" height="86.96"/>
<rect x="120.48" y="393.77" width="55.04" height="81.01"/>
</g><g fill="#2f6497"><title>Rest of Housing</title>
<rect x="56.48" y="279.90" width="55.04" height="107.93"/>
<rect x="120.48" y="286.51" width="55.04" height="107.26"/>
</g><g fill="#f2c14e"><title>Home energy</title>
<rect x="56.48" y="474.79" width="55.04" height="101.87"/>
<rect x="120.48" y="474.79" width="55.04" height="111.44"/>
</g><g fill="#b9bec6"><title>All other items</title>
<rect x="56.48" y="144.20" width="55.04" height="135.70"/>
<rect x="120.48" y="141.78" width="55.04" height="144.73"/>
</g>
<path d="M52 474.79H180.00" stroke="#1d232b"/>
<path d="M182.00 214.14h5L218.00 214h6" fill="none" stroke="#b9bec6"/>
<path d="M224.00 214h16" stroke="#b9bec6" stroke-width="12"/>
<text x="279.50" y="219" text-anchor="end" class="figure">+1.7</text>
<text x="287.50" y="219">All other items</text>
<path d="M182.00 340.14h5L218.00 340h6" fill="none" stroke="#2f6497"/>
<path d="M224.00 340h16" stroke="#2f6497" stroke-width="12"/>
<text x="279.50" y="345" text-anchor="end" class="figure">+1.2</text>
<text x="287.50" y="345">Rest of Housing</text>
<path d="M182.00 434.28h5L218.00 434h6" fill="none" stroke="#5aa469"/>
<path d="M224.00 434h16" stroke="#5aa469" stroke-width="12"/>
<text x="279.50" y="439" text-anchor="end" class="figure">+0.9</text>
<text x="287.50" y="439">Food</text>
<path d="M182.00 530.50h5L218.00 531h6" fill="none" stroke="#f2c14e"/>
<path d="M224.00 531h16" stroke="#f2c14e" stroke-width="12"/>
<text x="279.50" y="536" text-anchor="end" class="figure">−1.3</text>
<text x="287.50" y="536">Home energy</text>

<path d="M224.00 545H409.00" stroke="#5d6672"/>
<path d="M224.00 560h16" stroke="#1d232b" stroke-width="2.5"/>
<g font-weight="bold"><text x="279.50" y="565" text-anchor="end" class="figure">+2.5</text>
<text x="287.50" y="565">Headline</text></g>
<g fill="none" stroke-linejoin="round" stroke-linecap="round">
<polyline points="84.00,246.07 148.00,253.21" stroke="#fff" stroke-width="5" stroke-opacity="0.8"/>
<polyline points="84.00,246.07 148.00,253.21" stroke="#1d232b" stroke-width="2.5"/>
</g>
<circle cx="148.00" cy="253.21" r="4" stroke="#fff" stroke-width="1.5"/>
</svg>
