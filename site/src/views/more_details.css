/* It lines up with the right of the narrowest card, where it covers the fewest words. */
.more {
  position: fixed;
  right: calc(100% - 304px);
  z-index: 2;
  border-radius: 1rem;
  background: var(--teal);
  box-shadow: 0 2px 6px #3a2a2240;
  color: #fff;
  font-weight: 600;
}

.below { translate: 0 calc(-100% - 2px) }
