.tip {
  --badge-size: 48px;
  display: flex;
  align-items: center;
  gap: 14px;
}

p {
  margin: 0;
}
