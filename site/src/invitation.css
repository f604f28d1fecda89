.invitation {
  display: flex;
  flex-wrap: wrap;
  align-items: center;
  justify-content: center;
  gap: 4px 8px;
  margin: 0;
  padding: 6px;
  border-radius: 10px;
  background: #ffffff0d;
  font-size: 13px;
}

button { border-radius: 99px }
