.speech { position: absolute; inset-inline: 0; pointer-events: none; animation: speak 0.18s ease-out }
.bubble, .tail { position: absolute; translate: -50%; background: #fff }

.bubble {
  bottom: 0;
  margin: 0;
  padding: 9px 14px;
  border-radius: 12px;
  box-shadow: 0 3px 12px #3a2a2240;
  font: 600 1.05rem/1.25 var(--font-heading);
  text-align: center;
  text-wrap: balance;
}

.tail { bottom: -6px; width: 13px; height: 13px; rotate: 45deg }

@keyframes speak {
  from { opacity: 0; translate: 0 8px }
}
