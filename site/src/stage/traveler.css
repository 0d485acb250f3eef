.puppet { position: absolute; bottom: 6.4cqw; left: 14cqw; width: 15cqw; overflow: visible; transform-origin: bottom; }

.walks { animation: step 0.32s ease-in-out infinite; }
.skips { animation: step 0.4s ease-in-out 3; }
.stoops { animation: stoop 1.4s ease-in-out; }
.visits { animation: visit 1.7s ease-in-out; }

/* These are how a traveler ends, so they hold their last position. */
.vanishes { opacity: 0; animation: vanish 1s ease-in; }
.strays { opacity: 0; animation: stray 2.4s ease-in; }
.naps { transform: translate(22.5cqw, -11.5cqw) rotate(-88deg) scale(0.8); animation: from-standing 1.2s ease-in-out; }
.swoons { transform: translate(24cqw, -3cqw) rotate(-88deg); animation: from-standing 1.2s ease-in-out; }
.gives-up { transform: translateX(22cqw) rotate(7deg); animation: from-standing 1s ease-in-out; }
.naps .stick, .swoons .stick { display: none; }

.sparks { position: absolute; bottom: 2cqw; left: 6.5cqw; width: 30cqw; opacity: 0; animation: burst 1s 0.45s ease-out; }

/* Each flight is measured from the middle of the road. */
.flying { position: absolute; bottom: 5.6cqw; left: 0; display: flex; justify-content: center; width: 97.4%; font-size: 5.5cqw; opacity: 0; }
.off-the-ground { animation: off-the-ground 1.4s ease-in-out; }
.to-folk { animation: to-folk 0.9s ease-in-out; }
.from-folk { animation: from-folk 1s 0.8s ease-in-out; }

@keyframes off-the-ground { 0%, 55% { opacity: 1; transform: none; } 90% { opacity: 1; } 100% { transform: translate(-23cqw, -3cqw) scale(0.4); } }
@keyframes to-folk { 0% { opacity: 1; transform: translate(-22cqw, -4cqw) scale(0.5); } 85% { opacity: 1; } 100% { transform: translate(12cqw, -9cqw); } }
@keyframes from-folk { 0% { opacity: 1; transform: translate(12cqw, -9cqw); } 85% { opacity: 1; } 100% { transform: translate(-22cqw, -4cqw) scale(0.5); } }
@keyframes step { 50% { transform: translateY(-1.1cqw) rotate(3deg); } }
@keyframes stoop { 35% { transform: translateX(15cqw); } 55% { transform: translateX(15cqw) rotate(32deg); } 70% { transform: translateX(15cqw); } }
@keyframes visit { 35%, 70% { transform: translateX(28cqw); } 52% { transform: translateX(28cqw) rotate(12deg); } }
@keyframes vanish { 0%, 85% { opacity: 1; } 30% { transform: rotate(10deg); } 100% { transform: rotateY(900deg) scale(0.2); } }
@keyframes stray { 0%, 70% { opacity: 1; } 45% { transform: translate(30cqw, -2cqw) scale(0.9); } 100% { transform: translate(50cqw, -14cqw) scale(0.25); } }
@keyframes from-standing { from { transform: none; } }
@keyframes burst { 0% { opacity: 1; transform: scale(0.1); } 70% { opacity: 1; } 100% { transform: rotate(50deg); } }
