/* layouts.css sets the height, where the picture has to make room for the orders. */
svg { display: block; width: 100%; height: var(--picture-height, auto) }

.plant { transition: scale 0.5s cubic-bezier(0.3, 1.8, 0.5, 1) }
.withered { filter: sepia(1) saturate(0.7) brightness(0.65) }
.withered .plant { transform: skewX(-28deg) scaleY(0.65); animation: wilt 0.8s }

.weed { color: #d9d4bd; filter: drop-shadow(0 0 1px var(--ink)) drop-shadow(0 0 1px var(--ink)) }

.pest {
  color: var(--ink);
  filter: drop-shadow(0 0 1.5px #fff) drop-shadow(0 0 2px #fff);
  animation: creep 0.5s ease-out;
}

.sack { animation: drop 0.35s ease-in backwards }

@keyframes wilt { from { transform: none } }
@keyframes creep { from { opacity: 0; translate: 60px } }
@keyframes drop { from { opacity: 0; translate: 0 -40px } }

/* phone: Spring crops the picture, to leave room for the packets. */
@media (max-width: 560px) {
  :global([data-phase=planning]) svg { height: var(--picture-height, 46px) }
}
