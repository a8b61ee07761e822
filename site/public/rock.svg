<svg xmlns="http://www.w3.org/2000/svg" viewBox="0 0 640 480">
  <g id="strata" stroke="#141416" stroke-width="2">
    <polygon fill="#4a443f" stroke="none" points="0,-3 80,-9 160,-1 240,7 320,-12 400,-11 480,13 560,4 640,-3 640,40 560,39 480,38 400,43 320,53 240,38 160,55 80,48 0,40"/>
    <path fill="none" d="M0 -3 80 -9 160 -1 240 7 320 -12 400 -11 480 13 560 4 640 -3M400 -11 403 16 391 43M320 -12 315 20 340 53M240 7 239 22 221 38"/>
    <polygon fill="#3a3735" stroke="none" points="0,40 80,48 160,55 240,38 320,53 400,43 480,38 560,39 640,40 640,96 560,84 480,96 400,100 320,85 240,90 160,85 80,96 0,96"/>
    <path fill="none" d="M0 40 80 48 160 55 240 38 320 53 400 43 480 38 560 39 640 40M400 43 415 71 397 100M240 38 252 64 234 90M560 39 548 61 543 84"/>
    <polygon fill="#57504a" stroke="none" points="0,96 80,96 160,85 240,90 320,85 400,100 480,96 560,84 640,96 640,183 560,158 480,175 400,177 320,177 240,164 160,160 80,175 0,183"/>
    <path fill="none" d="M0 96 80 96 160 85 240 90 320 85 400 100 480 96 560 84 640 96M400 100 405 138 385 177M320 85 335 131 322 177M160 85 146 122 178 160"/>
    <polygon fill="#1d1d20" stroke="none" points="0,183 80,175 160,160 240,164 320,177 400,177 480,175 560,158 640,183 640,209 560,195 480,208 400,192 320,198 240,192 160,203 80,209 0,209"/>
    <path fill="none" d="M0 183 80 175 160 160 240 164 320 177 400 177 480 175 560 158 640 183M80 175 84 192 77 209M400 177 406 184 414 192M480 175 495 191 493 208"/>
    <polygon fill="#45403d" stroke="none" points="0,209 80,209 160,203 240,192 320,198 400,192 480,208 560,195 640,209 640,264 560,272 480,264 400,273 320,258 240,272 160,259 80,268 0,264"/>
    <path fill="none" d="M0 209 80 209 160 203 240 192 320 198 400 192 480 208 560 195 640 209M560 195 549 233 553 272M320 198 334 228 340 258M80 209 68 238 59 268"/>
    <polygon fill="#5f554a" stroke="none" points="0,264 80,268 160,259 240,272 320,258 400,273 480,264 560,272 640,264 640,343 560,323 480,337 400,335 320,335 240,320 160,322 80,338 0,343"/>
    <path fill="none" d="M0 264 80 268 160 259 240 272 320 258 400 273 480 264 560 272 640 264M480 264 492 300 474 337M560 272 568 297 578 323M240 272 246 296 217 320"/>
    <polygon fill="#33312f" stroke="none" points="0,343 80,338 160,322 240,320 320,335 400,335 480,337 560,323 640,343 640,390 560,398 480,380 400,397 320,381 240,401 160,396 80,382 0,390"/>
    <path fill="none" d="M0 343 80 338 160 322 240 320 320 335 400 335 480 337 560 323 640 343M320 335 311 358 327 381M240 320 227 360 229 401M160 322 162 359 144 396"/>
    <polygon fill="#4d4843" stroke="none" points="0,390 80,382 160,396 240,401 320,381 400,397 480,380 560,398 640,390 640,433 560,441 480,437 400,451 320,440 240,444 160,448 80,442 0,433"/>
    <path fill="none" d="M0 390 80 382 160 396 240 401 320 381 400 397 480 380 560 398 640 390M480 380 489 408 487 437M160 396 149 422 146 448M320 381 332 410 321 440"/>
    <polygon fill="#4a443f" stroke="none" points="0,433 80,442 160,448 240,444 320,440 400,451 480,437 560,441 640,433 640,477 560,484 480,493 400,469 320,468 240,487 160,479 80,471 0,477"/>
    <path fill="none" d="M0 433 80 442 160 448 240 444 320 440 400 451 480 437 560 441 640 433M400 451 411 460 411 469M240 444 241 465 261 487M160 448 170 463 158 479"/>
  </g>
  <use href="#strata" y="-480"/>
  <use href="#strata" y="480"/>
  <!-- A timber that shores up the shaft, and flecks of ore. -->
  <path fill="#6b4f31" d="M0 290h640v26H0z"/>
  <path fill="#2c1f12" d="M0 316h640v6H0z"/>
  <path fill="#a593ff" d="M399 128l3 3-3 4-3-4zM190 87l3 3-3 4-3-4zM22 376l3 3-3 4-3-4zM298 367l3 3-3 4-3-4z"/>
  <path fill="#ff8468" d="M557 199l3 3-3 4-3-4zM537 446l3 3-3 4-3-4zM417 214l3 3-3 4-3-4zM503 215l3 3-3 4-3-4z"/>
  <path fill="#4fd6b4" d="M78 116l3 3-3 4-3-4zM122 184l3 3-3 4-3-4zM10 355l3 3-3 4-3-4zM36 383l3 3-3 4-3-4z"/>
  <path fill="#c6d8ee" d="M162 418l3 3-3 4-3-4zM495 359l3 3-3 4-3-4zM487 453l3 3-3 4-3-4zM97 356l3 3-3 4-3-4z"/>
  <path fill="#ffd257" d="M281 255l3 3-3 4-3-4zM220 280l3 3-3 4-3-4zM566 465l3 3-3 4-3-4zM103 462l3 3-3 4-3-4z"/>
</svg>
