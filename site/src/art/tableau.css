.tableau { display: block; width: 100%; border: 3px double #c79a35; border-radius: 8px; background: #2f4f5c; }
.tableau.grim { border-color: var(--grim-ink); background: #4a1820; }

.rays { fill: #ffe9a81a; animation: turn 60s linear infinite; }
.grim .rays { fill: #0000002e; }
.ground { fill: #1b141f; }
.splat { fill: #fff2a8; animation: splat 0.2s 1.6s backwards; }
.waves { fill: #5fa8d3dd; }
.flames { fill: #74b8ffcc; animation: flicker 0.35s ease-in-out infinite alternate; }
.grim .flames { fill: #ff9a3dcc; }

/* Each deed is a pose. The subject starts upright and is animated into it. */
.subject { animation: upright 1.3s 0.5s cubic-bezier(0.6, 0, 0.5, 1.15) backwards; }
[data-deed=fall] .subject { transform: translate(22px, -15px) rotate(-96deg); }
[data-deed=fall][data-subject=toast] .subject { transform: translateY(-15px) scale(1.2, -0.3); animation-name: tumble; }
[data-deed=sink] .subject { transform: translateY(20px) rotate(24deg); }
[data-deed=behead] .subject { transform: translate(-6px, -4px) rotate(-38deg); }
[data-deed=carry_out] .subject { transform: translate(26px, -42px) rotate(-100deg); }
[data-deed=expire] .subject { transform: scale(1.12, 0.62) skewX(-10deg); opacity: 0.8; }
[data-deed=trample] .subject { transform: scale(1.5, 0.32); }
[data-deed=cut] .subject { transform: skewX(-24deg) scaleY(0.9); }
[data-deed=snatch] .subject { transform: translate(-34px, -34px) rotate(-32deg) scale(0.8); }
[data-deed=collapse] .subject { transform: scale(1.35, 0.35) skewX(38deg); }
[data-deed=bury] .subject { transform: translateY(26px); }
[data-deed=ascend] .subject { transform: translateY(-26px); }
[data-deed=wreck] .subject { transform: translate(-8px, -16px) rotate(26deg); }
[data-deed=devour] .subject { transform: rotate(-9deg); }
[data-deed=cast_out] .subject { transform: translate(14px, -18px) rotate(32deg) scale(0.9); }
[data-deed=petrify] .subject { transform: translateY(-18px); filter: grayscale(1) contrast(0.75) brightness(1.3); }
[data-deed=stick] .subject { transform: rotate(-7deg); }
[data-deed=petrify][data-subject=toast] .subject { transform: translateY(-13px); }
[data-deed=drain] .subject { transform: scale(0.8, 0.97); filter: saturate(0.1); }
[data-deed=drain][data-subject=teapot] .subject { transform: translate(24px, -32px) rotate(-48deg); filter: none; }
[data-deed=drain][data-subject=jelly] .subject { transform: translateY(3px) scale(1.15, 0.55); filter: none; }
[data-deed=vanish] .subject { transform: translateY(-22px) rotate(14deg); opacity: 0.4; }
[data-deed=vanish][data-subject=sock] .subject { transform: translateY(-36px) rotate(14deg); opacity: 0.55; }
[data-deed=quarter] .subject { transform: scale(1.15); }
[data-deed=entomb] .subject { transform: translateY(-12px); }
[data-deed=entomb][data-subject=tortoise] .subject { transform: translateY(-17px); }
[data-deed=entomb][data-subject=dowager] .subject { transform: translate(12px, -6px) rotate(-12deg); }
[data-deed=divide] .subject { transform: scale(1.1, 0.9); }
[data-deed=divide][data-subject=cards] .subject { transform: scale(0.8) rotate(-8deg); }
[data-deed=give_away] .subject { transform: translate(-14px, -22px) rotate(-8deg); }
[data-deed=give_away][data-subject=cousin] .subject { transform: rotate(-12deg); }
[data-deed=scatter] .subject { transform: translate(8px, -44px) rotate(38deg) scale(0.7); }

:not([data-deed=burn]) > g > .subject :global(.plate),
[data-deed=fall] :global(.butter),
[data-deed=expire] :global(.flame) { display: none; }

.witness { animation: start 0.35s 1.6s ease-out; }

@keyframes upright { from { transform: none; opacity: 1; filter: none; } }
@keyframes tumble { from { transform: translateY(-42px) scale(1, 1); } }
@keyframes splat { from { scale: 0; } }
@keyframes start { 50% { translate: 0 -14px; } }
@keyframes flicker { to { transform: scale(1.06, 1.12) skewX(4deg); } }
@keyframes turn { to { rotate: 1turn; } }
